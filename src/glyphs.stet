// What's known about one glyph's files.
import system
import ./formats { Reference, SyntaxError }

// Why a file's references aren't known for sure.
pub type Flaw =
  | syntax(SyntaxError)
  | open_for_writing
  | just_gone
  | hard_linked
  | not_a_file
  | damaged
  | unreadable(system.FsError)

pub Flaw is Shown {
  fn text(self) -> LogLine {
    match self {
      :syntax(:no_end) => "is half written"
      :syntax(:bad_line(number)) => "is half written or has a mistake, at line {number}"
      :open_for_writing => "is open for writing"
      :just_gone => "has only just gone, and may be in the middle of a save"
      :hard_linked => "has another name, a hard link, so a save could go unnoticed"
      :not_a_file => "isn't a regular file"
      :damaged => "is damaged"
      :unreadable(reason) => "can't be read ({reason})"
    }
  }
}

// A manifest or a drawing, as it was last read.
pub data Reading {
  references: List<Reference> = [],
  flaw: Flaw? = none,
  modified: Moment,
  // When the drawing was last seen to arrive in glyphs/, or to be saved there.
  arrived: MonotonicTime? = none,
  inode: Int = 0,
  bytes: Int = 0,
}

// One draft age ago, by each of the clocks.
pub data DraftCutoff { date: Moment, time: MonotonicTime }

pub fn Reading.targets(self) -> List<Text> { @references.map(reference => copy reference.name) }

pub data Quarantined { since: Moment, drawing: Reading }

// A name can be drawn again after it's quarantined, so it may have several drawings there.
pub data Glyph { live: Reading? = none, quarantined: List<Quarantined> = [] }

pub fn Glyph.newest_quarantined(self) -> read Quarantined? {
  claim (result is none) == @quarantined.is_empty()
  claim if result is some(newest) {
    every held in @quarantined { held.since <= newest.since }
  }

  @quarantined.max_by(held => held.since)
}

// Returns the drawing that a font gets: the live one, or else the one that a rescue would bring.
pub fn Glyph.current(self) -> read Reading? {
  if @live is some(drawing) { return drawing }
  (try @newest_quarantined()).drawing
}

pub fn Glyph.references(self) -> [Reference] {
  claim if @live is some(drawing) { result == drawing.references }
  claim if @live is none and @newest_quarantined() is some(newest) {
    result == newest.drawing.references
  }

  drawing = @current() else return []
  drawing.references
}

pub fn Glyph.is_empty(self) -> Bool {
  claim if result { @live is none and @quarantined.size == 0 }

  @live is none and @quarantined.is_empty()
}

// Whether a font could use the glyph as it is, with no rescue and no doubt about its references.
pub fn Glyph.is_ready(self) -> Bool {
  claim if result { @live is some(drawing) and drawing.flaw is none }

  @live is some(drawing) and drawing.flaw is none
}

pub fn Glyph.is_linked(self) -> Bool {
  claim result == (@live is some(drawing) and drawing.flaw is some(:hard_linked))

  @live?.flaw is some(:hard_linked)
}

// A draft is work in progress, which its designer may not have added to a font yet.
pub fn Glyph.is_draft(self, drafts_since: DraftCutoff) -> Bool {
  claim if @live is some(drawing) {
    result
      == (drawing.modified > drafts_since.date
        or (drawing.arrived is some(time) and time > drafts_since.time)
        or drawing.flaw is some(:open_for_writing))
  }

  // In quarantine, only a regular file can be one.
  claim if result and @live is none {
    any held in @quarantined { held.drawing.flaw is not some(:not_a_file) }
  }

  drawing = @current() else return false
  if @live is none and drawing.flaw is some(:not_a_file) { return false }
  drawing.modified > drafts_since.date
    or (drawing.arrived is some(time) and time > drafts_since.time)
    or drawing.flaw is some(:open_for_writing)
}

pub fn Glyph.set_quarantined(edit self, since: Moment, take drawing: Reading?) {
  @quarantined.retain(held => held.since != since)
  if take drawing is some(found) { @quarantined.push(Quarantined { since, drawing: found }) }
}
