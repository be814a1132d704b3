// What staff can ask, and the answers, each as a list of lines.
import ./absences { Absences }
import ./catalog { Catalog }
import ./formats { Relation }
import ./glyphs { DraftCutoff, Glyph }
import ./holds
import ./moves
import ./places { Place, Record }

const max_doubts_listed = 20
const refusal_prefix = "error: "

pub type Question = status | preview | why(name: Text) | review | kept

pub fn refusal(reason: Str) -> List<Text> { ["{refusal_prefix}{reason}"] }

pub fn is_refusal(answer: Str) -> Bool { answer.starts_with(refusal_prefix) }

// The terms of a sweep that began now.
pub data Terms { now: Moment, grace: Duration, drafts_since: DraftCutoff, hold_over: holds.Limit? }

// What `status` last found by marking afresh, which is too slow to repeat on a large store. It's
// for one catalog and one `hold_over`.
pub type Memo { revision: u64, drafts_since: DraftCutoff, warnings: List<Text> }

fn Memo.is_current(self, catalog: Catalog, drafts_since: DraftCutoff) -> Bool {
  @revision == catalog.revision
    and catalog.glyphs.all((_, glyph) => glyph.has_same_drafts(@drafts_since, drafts_since))
}

pub fn answer(
  catalog: Catalog,
  absences: Absences,
  question: Question,
  terms: Terms,
  edit memo: Memo?,
) -> List<Text> {
  match question {
    :status => warnings(catalog, terms, edit memo) + totals(catalog)
    :preview => preview(catalog.marked_afresh(terms.drafts_since), absences, terms)
    :why(name) => why(catalog.marked_afresh(terms.drafts_since), absences, name, terms)
    :review => review(catalog.marked_afresh(terms.drafts_since), terms)
    :kept => kept(catalog)
  }
}

// Returns the suspension or the hold that `preview` would give.
fn warnings(catalog: Catalog, terms: Terms, edit memo: Memo?) -> List<Text> {
  drafts_since = terms.drafts_since
  may_hold = terms.hold_over is not none and not catalog.is_suspended()
  if not may_hold and not catalog.may_want_unready(drafts_since) { return doubts(catalog) }
  if memo is some(known) and known.is_current(catalog, drafts_since) { return known.warnings }

  fresh = catalog.marked_afresh(drafts_since)
  lines = doubts(fresh) + hold_lines(count_to_report(fresh, terms))
  memo = Memo { revision: catalog.revision, drafts_since, warnings: lines }
  lines
}

// During a suspension, it isn't known which drawings are waiting.
fn count_to_report(catalog: Catalog, terms: Terms) -> Int {
  if catalog.is_suspended() { 0 } else { holds.count_held(catalog, terms.hold_over) }
}

fn hold_lines(count: Int) -> List<Text> {
  if count > 0 { ["{holds.notice(count)}"] } else { [] }
}

fn doubts(catalog: Catalog) -> List<Text> {
  var lines = Record.all.filter_map(record => doubt_about(catalog, record))
  if catalog.fonts.is_empty() { lines.push("there are no fonts") }
  for path, font in catalog.fonts {
    if font.flaw is some(flaw) { lines.push("{path} {flaw}") }
  }

  for name in catalog.marks.unready.union(catalog.marks.linked) {
    if catalog.glyphs.get(name)?.live is none {
      lines.push("{name} is waiting to be rescued")
    } else {
      for (place, flaw) in catalog.flaws(name) { lines.push("{place.path()} {flaw}") }
    }
  }

  lines.sort()
  left_out = lines.size - max_doubts_listed
  lines.truncate(max_doubts_listed)
  if left_out > 0 { lines.push("and {left_out} more") }
  lines.map(line => "suspended: {line}")
}

pub fn doubt_about(catalog: Catalog, record: Record) -> Text? {
  "{Place.record(record).path()} {try catalog.listing(record).flaw}"
}

fn totals(catalog: Catalog) -> List<Text> {
  var quarantined = 0
  for _, glyph in catalog.glyphs { quarantined += glyph.quarantined.size }
  [
    "fonts: {catalog.fonts.size}",
    "drawings: {catalog.glyphs.count((_, glyph) => glyph.live is not none)}",
    "quarantined: {quarantined}",
  ]
}

fn preview(catalog: Catalog, absences: Absences, terms: Terms) -> List<Text> {
  if catalog.is_suspended() { return doubts(catalog) }
  held = count_to_report(catalog, terms)
  plan = moves.plan(catalog, absences, terms.now, terms.grace, is_holding: held > 0)
  plan.deletions.map(move => "delete {Place.quarantined(move.name, move.since).path()}")
    + plan.unused.map(name => "quarantine {Place.live(name).path()}")
    + hold_lines(held)
    + ["{plan.deletions.size} to delete, {plan.unused.size} to quarantine"]
}

fn review(catalog: Catalog, terms: Terms) -> List<Text> {
  if catalog.is_suspended() { return doubts(catalog) }
  waiting = holds.to_review(catalog)
  if waiting.is_empty() { return ["0 waiting"] }
  bytes = waiting.sum(drawing => drawing.bytes)
  waiting.map(drawing => "{drawing.path()} {drawing.bytes} {drawing.since + terms.grace}")
    + ["{waiting.size} waiting, {bytes} bytes, list {holds.list_id(waiting)}"]
}

fn kept(catalog: Catalog) -> List<Text> {
  if doubt_about(catalog, :keep) is some(doubt) { return refusal(doubt) }
  catalog.keep_list.entries.keys().sorted()
}

fn why(catalog: Catalog, absences: Absences, name: Str, terms: Terms) -> List<Text> {
  reasons = reasons_to_keep(catalog, name)
  some(glyph) = catalog.glyphs.get(name) else {
    if reasons.is_empty() { return ["there's no drawing of {name}"] }
    return ["there's no drawing of {name}, but it's wanted:"] + reasons
  }

  if not reasons.is_empty() {
    return ["{name} is kept:"] + reasons + glyph.quarantined.map(stay => {
      "the drawing that was quarantined at {stay.since} won't be deleted while it's wanted"
    })
  }

  ["no font or draft is known to use {name}"]
    + fate(catalog, absences, name, glyph, terms)
    + doubts(catalog)
}

fn fate(catalog: Catalog, absences: Absences, name: Str, glyph: Glyph, terms: Terms) -> List<Text> {
  var lines = List<Text>()
  if glyph.live is some(drawing) {
    lines.push(match drawing.flaw {
      some(flaw) if not moves.is_sweepable(drawing) => "it's left alone, because it {flaw}"
      else => "the next sweep will quarantine it"
    })
  }

  is_holding = count_to_report(catalog, terms) > 0
  is_spared =
    moves.used_by_survivors(catalog, absences, terms.now, terms.grace, is_holding).has(name)
  for stay in glyph.quarantined {
    outlook: Text = match stay.drawing.flaw {
      some(flaw) if not moves.is_sweepable(stay.drawing) => "is left alone, because it {flaw}"
      _ if not moves.has_expired(stay.since, terms.now, terms.grace) =>
        "can be deleted after {stay.since + terms.grace}"
      _ if moves.is_held(catalog, name, stay.since, is_holding) => "is waiting for approval"
      _ if is_spared => "stays until the unused drawings that refer to it can go too"
      else => "the next sweep will delete it"
    }

    lines.push("it was quarantined at {stay.since}, and {outlook}")
  }

  lines
}

// How a glyph was first reached.
type Link = font(path: Text) | keep_list | draft | glyph(user: Text, Relation)

// Returns a shortest chain to the glyph from a font, or else from the keep list, or else from a
// draft. It's empty if there's none.
fn reasons_to_keep(catalog: Catalog, name: Str) -> List<Text> {
  var links = Map<Text, Link>()
  for path in catalog.fonts.keys().sorted() {
    for reference in catalog.fonts[path].references {
      _ = links.get_or_insert(reference.name, :font(path))
    }
  }

  follow_links(catalog, edit links)
  if not links.has(name) and not catalog.keep_list.entries.is_empty() {
    for listed in catalog.keep_list.entries.keys().sorted() {
      _ = links.get_or_insert(listed, :keep_list)
    }

    follow_links(catalog, edit links)
  }

  if not links.has(name) {
    for draft, glyph in catalog.glyphs {
      if glyph.is_draft(catalog.marks.drafts_since) { _ = links.get_or_insert(draft, :draft) }
    }

    follow_links(catalog, edit links)
  }

  var lines = List<Text>(), next: Text? = copy name
  while next.take() is some(current) and links.get(current) is some(link) {
    lines.push(match link {
      :font(path) => "  {path} has the glyph {current}"
      :keep_list => "  {current} is on the keep list"
      :draft => "  {current} is a draft, which is open or was saved recently"
      :glyph(user, relation) => "  {user} has the {relation.name} {current}"
    })

    if link is :glyph(user, _) { next = user }
  }

  lines.reversed()
}

// Adds all that the glyphs in `links` lead to, nearest first.
fn follow_links(catalog: Catalog, edit links: Map<Text, Link>) {
  var queue = links.keys(), at = 0
  while at < queue.size {
    user = copy queue[at]
    at += 1
    glyph = catalog.glyphs.get(user) else continue
    for reference in glyph.references(catalog.marks.drafts_since) {
      if links.has(reference.name) { continue }
      links[reference.name] = :glyph(user, reference.relation)
      queue.push(reference.name)
    }
  }
}
