// What's in the store, and which glyphs are wanted.
//
// This is the mark phase of a collector that runs beside its mutators. `mark_afresh` marks what the
// fonts, the keep list and the drafts lead to. After that, each file that's recorded only adds
// marks, so a save costs just the glyphs that it newly reaches, and a font that's gone for an
// instant frees nothing.
import ./glyphs { DraftCutoff, Flaw, Glyph, Reading, Stay }
import ./marks { Marks }
import ./places { Place, Record }
import ./records { Listing }

pub type Catalog {
  // By path. A flawed manifest is in `flawed_fonts` too.
  pub readonly fonts: Map<Text, Reading> = Map(),
  pub readonly flawed_fonts: Set<Text> = Set(),
  pub readonly glyphs: Map<Text, Glyph> = Map(),
  pub readonly keep_list: Listing = Listing {},
  pub readonly approvals: Listing = Listing {},
  // They may be on names that a font has dropped since `mark_afresh`.
  pub readonly marks: Marks,
  // It changes whenever a font, a glyph or a record does, but not if one is only read again.
  pub readonly revision: u64 = 0,
}
  claim every path, font in @fonts { font.flaw is none or @flawed_fonts.has(path) }
  claim every _, font in @fonts { refers_within(font, @marks.wanted) }
  claim every name in @keep_list.entries { @marks.wanted.has(name) }
  claim every name, glyph in @glyphs {
    if glyph.is_draft(@marks.drafts_since) { @marks.wanted.has(name) }
  }
  claim @marks.is_closed(@glyphs, [])

spec fn refers_within(font: Reading, wanted: Set<Text>) -> Bool {
  every reference in font.references { wanted.has(reference.name) }
}

pub fn Catalog.new(drafts_since: DraftCutoff) -> Catalog { Catalog { marks: Marks(drafts_since) } }

// Records a manifest, or that it's gone.
pub fn Catalog.set_font(edit self, path: Str, take font: Reading?) {
  claim @fonts.get(path) == old font
  claim every other: Text {
    other == path or @fonts.get(other) == (old @fonts).get(other)
  }

  claim identical(@glyphs, old @glyphs)
  claim every marked in old @marks.wanted { @marks.wanted.has(marked) }

  if @fonts.get(path) != font { @revision +%= 1 }
  @flawed_fonts.swap_remove(path)
  some(found) = take font else {
    _ = @fonts.swap_remove(path)
    return
  }

  if found.flaw is not none { @flawed_fonts.add(path) }
  @marks.add(@glyphs, found.targets())
  @fonts[path] = found
}

// Records all of a glyph's drawings.
pub fn Catalog.set_glyph(edit self, name: Str, take glyph: Glyph) {
  claim if (old glyph).is_empty() { not @glyphs.has(name) } else { @glyphs.get(name) == old glyph }
  claim every other: Text {
    other == name or @glyphs.get(other) == (old @glyphs).get(other)
  }

  claim identical(@fonts, old @fonts)
  claim every marked in old @marks.wanted { @marks.wanted.has(marked) }

  if @glyphs.get(name) != glyph { @revision +%= 1 }

  // The mark is taken off and put on again, so that it spreads along the new references.
  is_wanted = @marks.remove(name) or glyph.is_draft(@marks.drafts_since)
  if glyph.is_empty() { _ = @glyphs.swap_remove(name) } else { @glyphs[name] = glyph }
  if is_wanted { @marks.add(@glyphs, [copy name]) }
}

pub fn Catalog.listing(self, record: Record) -> read Listing {
  match record {
    :keep => @keep_list
    :approved => @approvals
  }
}

pub fn Catalog.set_listing(edit self, record: Record, take listing: Listing) {
  claim identical(@listing(record), old listing)
  claim record is :keep or identical(@keep_list, old @keep_list)
  claim identical(@fonts, old @fonts) and identical(@glyphs, old @glyphs)
  claim every marked in old @marks.wanted { @marks.wanted.has(marked) }

  if @listing(record) != listing { @revision +%= 1 }
  match record {
    :keep => {
      @marks.add(@glyphs, listing.entries.keys())
      @keep_list = listing
    }
    :approved => @approvals = listing
  }
}

// Forgets the glyphs that are no longer wanted. A drawing that was saved or arrived after
// `drafts_since` counts as a draft from now on.
pub fn Catalog.mark_afresh(edit self, drafts_since: DraftCutoff) {
  claim identical(@fonts, old @fonts) and identical(@glyphs, old @glyphs)
  claim identical(@keep_list, old @keep_list)

  @marks = Marks(drafts_since)
  for _, font in @fonts {
    // Without these invariants, the proof takes a long search.
    invariant every path, done in @fonts { _rest.has(path) or refers_within(done, @marks.wanted) }

    @marks.add(@glyphs, font.targets())
  }

  @marks.add(@glyphs, @keep_list.entries.keys())
  for name, glyph in @glyphs {
    invariant every _, font in @fonts { refers_within(font, @marks.wanted) }

    if glyph.is_draft(drafts_since) { @marks.add(@glyphs, [copy name]) }
  }
}

// It's a copy, since a sweep that's under way relies on no mark being taken off.
pub fn Catalog.marked_afresh(self, drafts_since: DraftCutoff) -> Catalog {
  var fresh = copy self
  fresh.mark_afresh(drafts_since)
  fresh
}

// Whether a fresh marking might want a glyph that's flawed or in quarantine. It only finds new
// drafts if the clock has been set back.
pub fn Catalog.may_want_unready(self, drafts_since: DraftCutoff) -> Bool {
  not @marks.unready.is_empty()
    or not @marks.linked.is_empty()
    or drafts_since.date < @marks.drafts_since.date
}

// Whether sweeping is suspended, since a reference that matters isn't known or a rescue is
// outstanding. A store with no fonts is likelier to be half copied than to need emptying.
pub fn Catalog.is_suspended(self) -> Bool {
  not @flawed_fonts.is_empty()
    or not @marks.unready.is_empty()
    or not @marks.linked.is_empty()
    or @fonts.is_empty()
    or @keep_list.flaw is not none
    or @approvals.flaw is not none
}

pub fn Catalog.is_surely_unused(self, name: Str) -> Bool {
  not @is_suspended() and not @marks.wanted.has(name)
}

pub fn Catalog.quarantined(self, name: Str, since: Moment) -> read Reading? {
  (try (try @glyphs.get(name)).quarantined.first_where(stay => stay.since == since)).drawing
}

pub fn Catalog.flaws(self, name: Str) -> List<(Place, Flaw)> {
  @glyphs.get(name)?.flaws(name, @marks.drafts_since) else []
}

pub fn Catalog.drawing_at(self, place: Place) -> read Reading? {
  match place {
    :live(name) => try (try @glyphs.get(name)).live
    :quarantined(name, since) => @quarantined(name, since)
    :font(_) | :record(_) => none
  }
}

pub fn Catalog.is_approved(self, name: Str, since: Moment) -> Bool {
  @approvals.entries.has(Place.quarantined(name, since).path())
}

// The first glyph of `chain` is in a font, is on the keep list or is a draft, and each of the
// others is a component or an alternate of the one before it.
pub spec fn Catalog.is_chain(self, chain: [Text]) -> Bool {
  chain.size > 0 and @is_root(chain[0]) and every at in 1..chain.size {
    @glyphs.get(chain[at - 1]) is some(glyph)
      and any reference in glyph.references(@marks.drafts_since) { reference.name == chain[at] }
  }
}

spec fn Catalog.is_root(self, name: Text) -> Bool {
  (any _, font in @fonts {
    any reference in font.references { reference.name == name }
  })
    or @keep_list.entries.has(name)
    or (@glyphs.get(name) is some(glyph) and glyph.is_draft(@marks.drafts_since))
}

// However long the chain, the glyph at its end is never taken for unused. And while that glyph is
// in quarantine or flawed, it's listed for attention, and no other is taken for unused either.
pub proof fn what_is_in_use_is_kept(catalog: Catalog, chain: [Text], other: Text) {
  require catalog.is_chain(chain)
  claim catalog.marks.wanted.has(chain[chain.size - 1])
  claim not catalog.is_surely_unused(chain[chain.size - 1])
  claim if catalog.glyphs.get(chain[chain.size - 1]) is some(glyph)
      and not glyph.is_ready(catalog.marks.drafts_since) {
    catalog.marks.is_listed(chain[chain.size - 1], glyph) and not catalog.is_surely_unused(other)
  }

  if chain.size > 1 {
    what_is_in_use_is_kept(catalog, chain[..chain.size - 1], other)
  }
}

// It makes no difference what other drawings the name has.
pub proof fn a_drawing_saved_in_quarantine_is_kept(
  catalog: Catalog,
  name: Text,
  saved: Stay,
  other: Text,
) {
  require catalog.glyphs.get(name) is some(glyph) and glyph.quarantined.has(saved)
  require saved.drawing.flaw is not some(:not_a_file)
  require saved.drawing.modified > catalog.marks.drafts_since.date
    or saved.drawing.flaw is some(:open_for_writing)
  claim catalog.is_root(name) and not catalog.is_surely_unused(name)
  claim every reference in saved.drawing.references {
    catalog.glyphs[name].references(catalog.marks.drafts_since).has(reference)
      and not catalog.is_surely_unused(reference.name)
  }

  claim if saved.drawing.flaw is not none { not catalog.is_surely_unused(other) }
}

pub proof fn a_linked_drawing_in_use_suspends_sweeping(
  catalog: Catalog,
  chain: [Text],
  name: Text,
) {
  require catalog.is_chain(chain)
  require catalog.glyphs.get(chain[chain.size - 1])?.live?.flaw is some(:hard_linked)
  claim not catalog.is_surely_unused(name)

  what_is_in_use_is_kept(catalog, chain, name)
}

pub proof fn a_flawed_manifest_suspends_sweeping(catalog: Catalog, path: Text, name: Text) {
  require catalog.fonts.get(path) is some(font) and font.flaw is not none
  claim not catalog.is_surely_unused(name)
}

pub proof fn a_flawed_record_suspends_sweeping(catalog: Catalog, record: Record, name: Text) {
  require catalog.listing(record).flaw is not none
  claim not catalog.is_surely_unused(name)
}
