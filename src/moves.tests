import ./formats { Reference }
import ./glyphs { Flaw, Glyph, Stay }
import ./samples { at, catalog_of, live, quarantined, reading }

// The grace period is 50 s, nothing is held and no file has just gone.
fn plan_at(sample: Catalog, now: u16) -> Plan {
  plan(sample, Absences.new(), at(now), 50s, is_holding: false)
}

fn deleted_at(sample: Catalog, now: u16) -> Text {
  plan_at(sample, now).deletions.map(move => copy move.name).join(" ")
}

test "only unused live drawings are quarantined" {
  link = Glyph { live: Reading { flaw: :not_a_file, modified: at(0) } }
  torn = Glyph { live: Reading { flaw: :syntax(:no_end), modified: at(0) } }
  sample = catalog_of("a", [
    ("a", live("")),
    ("torn", torn),
    ("b", live("")),
    ("link", link),
    ("draft", live("", modified: 101)),
    ("stored", quarantined("", since: 1)),
  ])
  expect plan_at(sample, 200).unused == ["b", "torn"]
}

test "links and files that can't be read are left alone, in either folder" {
  drawing = Reading { flaw: each(Flaw.not_a_file, Flaw.unreadable(:denied)), modified: at(0) }
  glyph = Glyph { live: drawing, quarantined: [Stay { since: at(1), drawing }] }
  expect plan_at(catalog_of("a", [("b", glyph)]), 1000) == Plan { deletions: [], unused: [] }
}

test "a drawing is deleted once its grace period is over" {
  sample = catalog_of("a", [("b", quarantined("", since: 10))])
  expect deleted_at(sample, 0) == "" and deleted_at(sample, 59) == ""
  expect deleted_at(sample, 60) == "b"
}

test "components outlast the drawings that use them" {
  sample = catalog_of("a", [
    ("acute", quarantined("stroke", since: 10)),
    ("eacute", quarantined("acute a", since: 20)),
    ("stroke", quarantined("", since: 10)),
  ])
  expect deleted_at(sample, 60) == ""
  expect deleted_at(sample, 70) == "eacute acute stroke"
}

test "an older drawing keeps its components for as long as it stays" {
  var ntilde = quarantined("tilde", since: 20)
  if each(true, false) {
    ntilde.live = reading(:component, "")
  } else {
    ntilde.set_quarantined(at(30), reading(:component, ""))
  }

  tilde = quarantined("", since: 10)
  expect deleted_at(catalog_of("a", [("ntilde", ntilde), ("tilde", tilde)]), 60) == ""
  expect deleted_at(catalog_of("a", [("ntilde", ntilde), ("tilde", tilde)]), 70) == "ntilde tilde"
  expect deleted_at(catalog_of("a", [("tilde", tilde), ("ntilde", ntilde)]), 70) == "ntilde tilde"

  ntilde.live = reading(:component, "")
  expect deleted_at(catalog_of("ntilde", [("ntilde", ntilde), ("tilde", tilde)]), 1000) == ""
}

test "alternates that name each other are deleted together" {
  sample = catalog_of("a", [("x", quarantined("y", since: 10)), ("y", quarantined("x", since: 20))])
  expect deleted_at(sample, 60) == "" and deleted_at(sample, 70) is "x y" | "y x"
}

test "an older drawing of a wanted name is neither rescued nor deleted" {
  sample = catalog_of("a", [("a", Glyph { ..quarantined("", since: 10), live: live("").live })])
  expect rescue_of(sample, "a") is none and deleted_at(sample, 1000) == ""
}

test "the last drawing to be quarantined is rescued, even if the clock was set back" {
  var glyph = quarantined("", since: 500)
  move = quarantine_of(catalog_of("", [("a", glyph)]), "a", now: at(200))
  expect move.since == at(500) + 1ms
  glyph.set_quarantined(move.since, reading(:component, ""))
  expect rescue_of(catalog_of("a", [("a", glyph)]), "a") == Move { ..move, action: :rescue }
}

test "nothing is planned while a manifest is flawed" {
  var sample = catalog_of("a", [("b", live("")), ("c", quarantined("", since: 1))])
  sample.set_font("serif.font", Reading { flaw: :syntax(:no_end), modified: at(0) })
  expect plan_at(sample, 1000) == Plan { deletions: [], unused: [] }
}

type Name = a | b | c | d | e
data Link { user: Name, target: Name, is_component: Bool }

fn leads_to(links: [Link], from: Name, to: Name) -> Bool {
  var reached = Set.of([from])
  for _ in Name.all {
    for link in links {
      if reached.has(link.user) { reached.add(link.target) }
    }
  }

  reached.has(to)
}

test "wherever a sweep stops, the drawings that are left have their components" (
  links: List<Link>,
) {
  var sample = catalog_of("", [])
  for name in Name.all {
    references = links.filter(link => link.user == name).map(link => Reference {
      relation: if link.is_component { :component } else { :alternate },
      name: link.target.name,
    })

    drawing = Reading { references, modified: at(0) }
    sample.set_glyph(name.name, Glyph { quarantined: [Stay { since: at(1), drawing }] })
  }

  order = deleted_at(sample, 1000)
  expect order.words().count() == Name.all.size

  // In a cycle something has to go first, and an alternate is the lesser loss.
  components = links.filter(link => link.is_component)
  for link in links {
    is_in_cycle =
      leads_to(if link.is_component { components } else { links }, link.target, link.user)
    expect is_in_cycle or order.cut_text(link.user.name).1?.contains(link.target.name) == true
  }
}
