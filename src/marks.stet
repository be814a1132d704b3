// Which glyphs are wanted, and which of those need attention.
import ./glyphs { DraftCutoff, Glyph }

pub type Marks {
  // It decides which drawings are drafts, and so which references count.
  pub readonly drafts_since: DraftCutoff,
  // It may have names that have no file.
  pub readonly wanted: Set<Text> = Set(),
  // The wanted glyphs that have no live drawing, or have a flaw in it or in a draft in quarantine.
  // Each round goes through these, so it leaves out those in `linked`.
  pub readonly unready: Set<Text> = Set(),
  // The wanted glyphs whose live drawing has a hard link, as they all do after a snapshot. A hard
  // link to a draft in quarantine is an ordinary flaw.
  pub readonly linked: Set<Text> = Set(),
}

pub fn Marks.new(drafts_since: DraftCutoff) -> Marks { Marks { drafts_since } }

// What a wanted glyph refers to is wanted too, unless it's still `pending`.
pub spec fn Marks.is_closed(self, glyphs: Map<Text, Glyph>, pending: [Text]) -> Bool {
  every name, glyph in glyphs {
    if @wanted.has(name) {
      @is_listed(name, glyph) and every reference in glyph.references(@drafts_since) {
        @wanted.has(reference.name) or pending.has(reference.name)
      }
    }
  }
}

// If the glyph needs attention, it's in the set that says so.
pub spec fn Marks.is_listed(self, name: Text, glyph: Glyph) -> Bool {
  if glyph.is_linked() {
    @linked.has(name)
  } else {
    glyph.is_ready(@drafts_since) or @unready.has(name)
  }
}

// Marks `starts`, and all that they lead to.
pub fn Marks.add(edit self, glyphs: Map<Text, Glyph>, starts: [Text]) {
  proved require @is_closed(glyphs, starts)
  claim @is_closed(glyphs, [])
  claim every name in starts { @wanted.has(name) }
  claim every name in old @wanted { @wanted.has(name) }

  var pending = copy starts
  while pending.pop() is some(name) {
    invariant @is_closed(glyphs, pending)
    invariant every start in starts { @wanted.has(start) or pending.has(start) }
    invariant every earlier in old @wanted { @wanted.has(earlier) }

    if not @wanted.add(name) { continue }
    glyph = glyphs.get(name) else continue
    if glyph.is_linked() {
      @linked.add(name)
    } else if not glyph.is_ready(@drafts_since) {
      @unready.add(name)
    }

    pending.append(glyph.references(@drafts_since).map(reference => copy reference.name))
  }
}

// Takes just this name's mark off, and returns whether it had one.
pub fn Marks.remove(edit self, name: Str) -> Bool {
  @unready.swap_remove(name)
  @linked.swap_remove(name)
  @wanted.swap_remove(name)
}
