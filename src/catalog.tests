import ./glyphs { Flaw }
import ./samples { at, catalog_of, cutoff, live, quarantined, reading }

fn Catalog.wanted_names(self) -> Text { @marks.wanted.keys().sorted().join(" ") }

test "an accented letter keeps its base and its accent, and a cycle doesn't keep itself" {
  sample = catalog_of("eacute", [
    ("e", live("")),
    ("eacute", live("e acute")),
    ("acute", live("")),
    ("x", live("y")),
    ("y", live("x")),
  ])
  expect sample.wanted_names() == "acute e eacute"
  expect sample.is_surely_unused("x") and not sample.is_surely_unused("acute")
}

test "a dropped glyph stays wanted until the next marking" {
  var sample = catalog_of("a b", [])
  sample.set_font("sans.font", reading(:glyph, "a"))
  expect sample.wanted_names() == "a b"
  sample.mark_afresh(cutoff(100))
  expect sample.wanted_names() == "a"
}

test "a draft keeps its components until it's old" {
  var sample = catalog_of("a", [("draft", live("stem", modified: 150))])
  expect sample.wanted_names() == "a draft stem"
  sample.mark_afresh(cutoff(150))
  expect sample.wanted_names() == "a"
}

test "references lead through the newest quarantined drawing, unless there's a live one" {
  var glyph = quarantined("new", since: 20)
  glyph.set_quarantined(at(10), reading(:component, "old"))
  expect catalog_of("a", [("a", glyph)]).wanted_names() == "a new"
  glyph.live = reading(:component, "newer")
  expect catalog_of("a", [("a", glyph)]).wanted_names() == "a newer"
}

test "a flawed drawing casts doubt only if it's wanted" {
  flaw = each(Flaw.syntax(:no_end), Flaw.not_a_file, Flaw.unreadable(:denied))
  flawed = Glyph { live: Reading { flaw, modified: at(0) } }
  expect catalog_of("a", [("b", flawed)]).is_surely_unused("b")
  expect not catalog_of("a", [("a", flawed)]).is_surely_unused("b")
}

test "a drawing that's open for writing is a draft, however old it is" {
  open = Glyph { live: Reading { flaw: :open_for_writing, modified: at(0) } }
  sample = catalog_of("a", [("b", open)])
  expect sample.wanted_names() == "a b" and sample.is_suspended()
}

test "nothing is unused in a store with no fonts" {
  expect not Catalog.new(cutoff(0)).is_surely_unused("a")
}

type Name = a | b | c | d | e
type Save = font(Name, List<Name>?) | drawing(Name, List<Name>?, is_live: Bool)

fn spelled(names: [Name]) -> Text { names.map(name => name.name).join(" ") }

test "a fresh marking finds exactly what a plain search does" (saves: List<Save>) {
  var sample = Catalog.new(cutoff(100))
  var fonts = Map<Name, List<Name>>(), links = Map<Name, List<Name>>(), to_rescue = Set<Name>()
  for save in saves {
    match save {
      :font(font, names) => {
        fonts[font] = copy names else []
        sample.set_font(font.name, names.map(found => reading(:glyph, spelled(found))))
      }
      :drawing(name, names, is_live) => {
        links[name] = copy names else []
        if names is none or is_live { to_rescue.swap_remove(name) } else { to_rescue.add(name) }
        sample.set_glyph(name.name, match names {
          none => Glyph {}
          some(found) if is_live => live(spelled(found))
          some(found) => quarantined(spelled(found), since: 1)
        })
      }
    }
  }

  var reached = Set.of(fonts.values().flat_map(names => copy names))
  for _ in Name.all {
    for name, targets in links {
      if reached.has(name) { reached.extend(targets) }
    }
  }

  expect reached.all(name => sample.marks.wanted.has(name.name))
  sample.mark_afresh(cutoff(100))
  expect sample.marks.wanted == Set.of(reached.map(name => copy name.name))
  expect sample.marks.unready == Set.of(reached.intersection(to_rescue).map(name => copy name.name))
}
