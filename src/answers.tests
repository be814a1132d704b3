import ./glyphs { Flaw, Reading }
import ./records { Listing }
import ./requests { Request }
import ./samples { at, catalog_of, cutoff, live, quarantined, reading }

fn sample() -> Catalog {
  catalog_of("eacute lost", [
    ("eacute", live("e acute")),
    ("acute", Glyph { ..quarantined("", since: 1), live: live("").live }),
    ("e", live("eacute")),
    ("sketch", live("stem", modified: 150)),
    ("stem", live("")),
    ("old", live("")),
    ("link", Glyph { live: Reading { flaw: :not_a_file, modified: at(0) } }),
    ("gone", quarantined("", since: 60)),
    ("ntilde", quarantined("tilde", since: 180)),
    ("tilde", quarantined("", since: 60)),
  ])
}

fn ask(catalog: Catalog, line: Str) -> Text {
  some(:question(question)) = requests.parse(line) else panic("not a question")
  expect Request.question(question).line() == line
  terms = Terms { now: at(200), grace: 1m, drafts_since: cutoff(100), hold_over: none }
  var memo: Memo? = none
  answer(catalog, Absences.new(), question, terms, edit memo).join("\n")
}

test "a preview lists what a sweep would do" {
  expect ask(sample(), "preview") == """
    delete quarantine/gone.glyph.60000
    quarantine glyphs/old.glyph
    1 to delete, 1 to quarantine
    """
}

test "a preview leaves out what only a font's earlier version used" {
  var catalog = catalog_of("a b", [("b", live(""))])
  catalog.set_font("sans.font", reading(:glyph, "a"))
  expect ask(catalog, "preview").starts_with("quarantine glyphs/b.glyph")
}

test "why gives the chain from a font or a draft" {
  expect ask(sample(), "why acute") == """
    acute is kept:
      sans.font has the glyph eacute
      eacute has the component acute
    the drawing that was quarantined at 1970-01-01T00:00:01.000Z won't be deleted while it's wanted
    """
  expect ask(sample(), "why stem") == """
    stem is kept:
      sketch is a draft, which is open or was saved recently
      sketch has the component stem
    """
}

test "why says what will become of an unused glyph" {
  expect ask(sample(), "why old").ends_with("use old\nthe next sweep will quarantine it")
  expect ask(sample(), "why link").ends_with("it's left alone, because it isn't a regular file")
  expect ask(sample(), "why gone").ends_with("00:01:00.000Z, and the next sweep will delete it")
  expect ask(sample(), "why ntilde").ends_with("can be deleted after 1970-01-01T00:04:00.000Z")
  expect ask(sample(), "why tilde").ends_with("drawings that refer to it can go too")
}

test "why tells a missing glyph from an unknown one" {
  expect ask(sample(), "why lost").ends_with("it's wanted:\n  sans.font has the glyph lost")
  expect ask(sample(), "why other") == "there's no drawing of other"
}

test "each answer says why sweeping is suspended" {
  var catalog = sample()
  catalog.set_font("serif.font", Reading { flaw: :syntax(:no_end), modified: at(0) })
  doubt = "suspended: serif.font is half written"
  expect ask(catalog, "preview") == doubt and ask(catalog, "why old").ends_with(doubt)
  expect ask(catalog, "status") == "{doubt}\nfonts: 2\ndrawings: 7\nquarantined: 4"
}

test "each answer gives the first 20 reasons for a suspension, of any kind, and counts the rest" {
  count = each(19, 20, 21, 30)
  var catalog = catalog_of("linked needed", [
    ("needed", quarantined("", since: 1)),
    ("linked", Glyph { live: Reading { flaw: :hard_linked, modified: at(0) } }),
  ])
  for number in reverse 3..=count {
    catalog.set_font("x{number.zero_pad(2)}", Reading { flaw: :syntax(:no_end), modified: at(0) })
  }

  catalog.set_glyph("old", live(""))
  var expected: List<Text> = [
    "suspended: glyphs/linked.glyph has another name, a hard link, so a save could go unnoticed",
    "suspended: needed is waiting to be rescued",
  ]
  for number in 3..=min(count, 20) {
    expected.push("suspended: x{number.zero_pad(2)} is half written")
  }

  if count > 20 { expected.push("suspended: and {count - 20} more") }
  lines = ask(catalog, each("status", "preview", "why old")).lines()
  expect lines.filter(line => line.starts_with("suspended")).join("\n") == expected.join("\n")
}

type Name = a | b | c
type Second = u16 where it <= 3

table Damage | flaw: Flaw {
  torn       | :syntax(:no_end)
  open       | :open_for_writing
  linked     | :hard_linked
}

data File { uses: Name?, modified: Second, damage: Damage? }

fn File.reading(self) -> Reading {
  Reading { ..reading(:component, @uses?.name else "", @modified), flaw: @damage?.flaw }
}

type Step =
  | font(Name, File?)
  | live(Name, File?)
  | quarantined(Name, since: Second, File?)
  | keep(Name?)
  | approve(Name, since: Second)
  | set_clock(Second)

fn take_step(edit catalog: Catalog, edit terms: Terms, step: Step) {
  match step {
    :font(name, file) => catalog.set_font(name.name, file?.reading())
    :live(name, file) => {
      glyph = copy catalog.glyphs.get(name.name) else Glyph {}
      catalog.set_glyph(name.name, Glyph { ..glyph, live: file?.reading() })
    }
    :quarantined(name, since, file) => {
      var glyph = copy catalog.glyphs.get(name.name) else Glyph {}
      glyph.set_quarantined(at(since), file?.reading())
      catalog.set_glyph(name.name, glyph)
    }
    :keep(name) =>
      catalog.set_listing(:keep, Listing { entries: Set.of([copy name?.name else "z"]) })
    :approve(name, since) => {
      path = Place.quarantined(name.name, at(since)).path()
      catalog.set_listing(:approved, Listing { entries: Set.of([path]) })
    }
    :set_clock(second) => terms.drafts_since = cutoff(second)
  }
}

fn warnings_in(lines: [Text]) -> List<Text> {
  lines.filter(line => line.cut(':').0 is "suspended" | "held")
}

test "status and preview give the same suspension or hold, whatever has changed" (
  steps: List<Step>,
  hold_over: Second?,
) {
  var catalog = catalog_of("", []), memo: Memo? = none
  var terms = Terms {
    now: at(200),
    grace: 1m,
    drafts_since: cutoff(1),
    hold_over: hold_over.map(limit => Int(limit)),
  }

  catalog.mark_afresh(terms.drafts_since)
  for step in steps {
    take_step(edit catalog, edit terms, step)
    expect warnings_in(answer(catalog, Absences.new(), :status, terms, edit memo))
      == warnings_in(answer(catalog, Absences.new(), :preview, terms, edit memo))
  }
}
