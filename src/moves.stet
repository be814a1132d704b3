// Which files may be moved or deleted, and in what order.
import graph
import ./absences { Absences }
import ./catalog { Catalog }
import ./formats { Reference }
import ./glyphs { Reading }

pub type Action = quarantine | rescue | delete | restore

// `since` is when the drawing entered quarantine, which also tells it from others of its name.
pub data Move { action: Action, name: Text, since: Moment }

pub fn has_expired(since: Moment, now: Moment, grace: Duration) -> Bool { now - since >= grace }

// Symbolic links and files that can't be read are left to a person.
pub fn is_sweepable(drawing: Reading) -> Bool {
  drawing.flaw is none | some(:syntax(_) | :hard_linked)
}

// A sweep that's holding deletes only the drawings that staff have approved.
pub fn is_held(catalog: Catalog, name: Str, since: Moment, is_holding: Bool) -> Bool {
  is_holding and not catalog.is_approved(name, since)
}

pub fn may_quarantine(catalog: Catalog, name: Str) -> Bool {
  claim if result { catalog.is_surely_unused(name) }

  catalog.is_surely_unused(name)
    and catalog.glyphs.get(name) is some(glyph)
    and glyph.live is some(drawing)
    and is_sweepable(drawing)
}

pub fn may_delete(
  catalog: Catalog,
  move: Move,
  now: Moment,
  grace: Duration,
  is_holding: Bool,
) -> Bool {
  claim if result { catalog.is_surely_unused(move.name) }
  claim if result { now.micros() >= move.since.micros() + grace.micros() }
  claim if result and is_holding { catalog.is_approved(move.name, move.since) }

  catalog.is_surely_unused(move.name)
    and has_expired(move.since, now, grace)
    and not is_held(catalog, move.name, move.since, is_holding)
    and catalog.glyphs.get(move.name) is some(glyph)
    and glyph.quarantined.any(stay => stay.since == move.since and is_sweepable(stay.drawing))
}

// The time is after that of the name's other drawings, even if the clock has been set back. It
// isn't one that was approved, since a full disk can leave an earlier stay's approval on record.
pub fn quarantine_of(catalog: Catalog, name: Str, now: Moment) -> Move {
  claim result.action is :quarantine and result.name == name and result.since >= now
  claim not catalog.is_approved(name, result.since)

  var since = now.round_up(1ms)
  if catalog.glyphs.get(name) is some(glyph) and glyph.newest_quarantined() is some(newest) {
    since = max(since, newest.since + 1ms)
  }

  while catalog.is_approved(name, since) { since += 1ms }
  Move { action: :quarantine, name, since }
}

// Returns none if there's nothing to bring back, or a newer drawing has taken the name.
pub fn rescue_of(catalog: Catalog, name: Str) -> Move? {
  claim if catalog.glyphs.get(name) is some(known)
      and known.live is none
      and known.quarantined.size > 0 {
    result is some(move) and move.name == name and any stay in known.quarantined {
      stay.since == move.since and known.returns_first(stay, catalog.marks.drafts_since)
    }
  } else {
    result is none
  }

  glyph = try catalog.glyphs.get(name)
  if glyph.live is not none { return none }
  Move {
    action: :rescue,
    name,
    since: (try glyph.first_to_return(catalog.marks.drafts_since)).since,
  }
}

// What a sweep proposes. Each move is checked again just before it's made.
pub data Plan { deletions: List<Move>, unused: List<Text> }

pub fn plan(
  catalog: Catalog,
  absences: Absences,
  now: Moment,
  grace: Duration,
  is_holding: Bool,
) -> Plan {
  Plan {
    deletions: deletions(catalog, absences, now, grace, is_holding),
    unused: catalog.glyphs.keys().filter(name => may_quarantine(catalog, name)).sorted(),
  }
}

// A drawing that's rescued needs its components, so they mustn't go before it does. That spares
// those of the drawings that stay, and puts the rest after the drawings that use them, in case the
// sweep is interrupted.
fn deletions(
  catalog: Catalog,
  absences: Absences,
  now: Moment,
  grace: Duration,
  is_holding: Bool,
) -> List<Move> {
  spared = used_by_survivors(catalog, absences, now, grace, is_holding)
  expired = catalog.glyphs.filter_map((name, glyph) => {
    is_due = glyph.quarantined.any(stay => has_expired(stay.since, now, grace))
    if is_due and not spared.has(name) { copy name } else { none }
  })

  var ordered = List<Move>()
  for name in users_first(catalog, expired) {
    glyph = catalog.glyphs.get(name) else panic("an expired glyph is in the catalog")
    for since in glyph.quarantined.map(stay => stay.since).sorted() {
      move = Move { action: :delete, name, since }
      if may_delete(catalog, move, now, grace, is_holding) { ordered.push(move) }
    }
  }

  ordered
}

// Returns all that's led to by the unused drawings which a sweep wouldn't delete yet. A wanted
// name's drawings in quarantine are among those, since one is rescued if the live drawing is
// removed. So are the drawings that an editor may be saving.
pub fn used_by_survivors(
  catalog: Catalog,
  absences: Absences,
  now: Moment,
  grace: Duration,
  is_holding: Bool,
) -> Set<Text> {
  var starts = absences.targets()
  for name, glyph in catalog.glyphs {
    is_wanted = catalog.marks.wanted.has(name)
    if not is_wanted and glyph.live is some(drawing) { starts.append(drawing.targets()) }
    for stay in glyph.quarantined {
      if is_wanted
          or not has_expired(stay.since, now, grace)
          or is_held(catalog, name, stay.since, is_holding) {
        starts.append(stay.drawing.targets())
      }
    }
  }

  graph.reachable(starts, name => targets(catalog, name))
}

// Returns the glyphs that any drawing of this name refers to.
pub fn targets(catalog: Catalog, name: Str) -> List<Text> {
  references(catalog, name).map(reference => copy reference.name)
}

fn references(catalog: Catalog, name: Str) -> List<Reference> {
  glyph = catalog.glyphs.get(name) else return []
  var found = glyph.quarantined.flat_map(stay => copy stay.drawing.references)
  if glyph.live is some(drawing) { found.extend(drawing.references) }
  found
}

// An alternate is often made from its base, so the two refer to each other. One of such a cycle has
// to go first, and it's better that a drawing lacks an alternate than a component.
fn users_first(catalog: Catalog, names: [Text]) -> List<Text> {
  cycles_in_order(catalog, names, _ => true).flat_map(cycle => {
    cycles_in_order(catalog, cycle, reference => reference.relation is :component)
      .flat_map(group => copy group)
  })
}

// Groups the names that lead to each other by the references that count, and puts each group before
// those that it leads to.
fn cycles_in_order(
  catalog: Catalog,
  names: [Text],
  counts: fn(Reference) -> Bool,
) -> List<List<Text>> {
  members = Set.of(names)
  var edges = List<(Text, Text)>()
  for name in names {
    for reference in references(catalog, name) {
      if counts(reference) and members.has(reference.name) { edges.push((name, reference.name)) }
    }
  }

  graph.strongly_connected_components(names, edges).reversed()
}
