// The layout of a store. Paths here are relative to its top.
import ./formats

pub const fonts_folder = "fonts"
pub const glyphs_folder = "glyphs"
pub const quarantine_folder = "quarantine"
pub const own_folder = ".sweeper"

const glyph_suffix = ".glyph"
const deleting_suffix = ".deleting"

// What staff have decided: the names on the keep list, and the paths of the approved drawings.
pub type Record = keep | approved

// A quarantined drawing's time is in its name, so that one rename both moves it and starts its
// grace period, and no crash can separate the two.
pub type Place =
  | font(path: Text)
  | live(name: Text)
  | quarantined(name: Text, since: Moment)
  | record(Record)

pub fn Place.path(self) -> Text {
  match self {
    :font(path) => path
    :live(name) => "{glyphs_folder}/{name}{glyph_suffix}"
    :quarantined(name, since) => "{quarantine_folder}/{name}{glyph_suffix}.{since.ms()}"
    :record(record) => "{own_folder}/{record.name}"
  }
}

pub fn Place.is_drawing(self) -> Bool { self is :live(_) | :quarantined(_, _) }

// Returns none for a path that's no business of the sweeper's. Whatever is visible below fonts/
// counts, since even a name that isn't a manifest's may be a link to a folder of them.
pub fn place_of(path: Str) -> Place? {
  (folder, some(rest)) = path.cut('/') else return none
  if folder == fonts_folder and not is_hidden(rest) { return :font(path) }
  if folder == glyphs_folder { return :live(try glyph_name(rest)) }
  if folder == own_folder { return :record(try Record.from_name(rest)) }
  if folder != quarantine_folder { return none }

  (file_name, some(digits)) = rest.cut_last('.') else return none
  since = try Moment.checked_from_ms(try digits.to_int())
  place = Place.quarantined(try glyph_name(file_name), since)
  if place.path() == path { place } else { none }  // It may have spelled the time as 007.
}

// Where a quarantined drawing is hidden while its deletion is confirmed. It's not a Place, so the
// catalog takes the drawing for gone.
pub fn hiding_path(name: Str, since: Moment) -> Text {
  "{quarantine_folder}/.{name}{glyph_suffix}.{since.ms()}{deleting_suffix}"
}

// Returns where a file in quarantine/ came from, if it's at a `hiding_path`.
pub fn place_before_hiding(file_name: Str) -> Place? {
  original = try (try file_name.strip_prefix(".")).strip_suffix(deleting_suffix)
  place_of("{quarantine_folder}/{original}")
}

pub fn is_hidden(path: Str) -> Bool { path.starts_with(".") or path.contains("/.") }

pub fn is_manifest(path: Str) -> Bool { path.lower_ascii().ends_with(".font") }

fn glyph_name(file_name: Str) -> Str? {
  name = try file_name.strip_suffix(glyph_suffix)
  if formats.is_glyph_name(name) { name } else { none }
}

test "a place is found again from its path" {
  name = each("a", ".notdef", "a.glyph.7")
  place = each(Place.live(name), Place.quarantined(name, Moment.from_ms(5)), Place.record(:keep))
  expect place_of(place.path()) == place
}

test "a drawing that's hidden has no place, but its old one is found again" {
  name = each("a", ".notdef", "a.glyph.7", "a.deleting")
  path = hiding_path(name, Moment.from_ms(5))
  expect place_of(path) is none
  expect place_before_hiding(path.trim_prefix("quarantine/"))
    == Place.quarantined(name, Moment.from_ms(5))
}

test "a file that isn't a font, a drawing or a record has no place" {
  expect place_of(
    each(
      "fonts",
      "fonts/.git/x.font",
      "fonts/old/._x.font",
      "glyphs/a.glyph~",
      "glyphs/old/a.glyph",
      "quarantine/a.glyph",
      "quarantine/a.glyph.007",
      "quarantine/a.glyph.999999999999999999",
      "notes/a.glyph",
    )
  ) is none
}
