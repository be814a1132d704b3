// What's known about one glyph's files.
import system
import ./formats { Reference, SyntaxError }
import ./places { Place }

// Why a file's references aren't known for sure.
pub type Flaw =
  | syntax(SyntaxError)
  | open_for_writing
  | just_gone
  | hard_linked
  | not_a_file
  | damaged
  | unreadable(system.FsError)

pub Flaw is Shown {
  fn text(self) -> LogLine {
    match self {
      :syntax(:no_end) => "is half written"
      :syntax(:bad_line(number)) => "is half written or has a mistake, at line {number}"
      :open_for_writing => "is open for writing"
      :just_gone => "has only just gone, and may be in the middle of a save"
      :hard_linked => "has another name, a hard link, so a save could go unnoticed"
      :not_a_file => "isn't a regular file"
      :damaged => "is damaged"
      :unreadable(reason) => "can't be read ({reason})"
    }
  }
}

// A manifest or a drawing, as it was last read.
pub data Reading {
  references: List<Reference> = [],
  flaw: Flaw? = none,
  modified: Moment,
  // When the drawing was last seen to arrive in glyphs/, or to be saved there.
  arrived: MonotonicTime? = none,
  inode: Int = 0,
  bytes: Int = 0,
}

// One draft age ago, by each of the clocks.
pub data DraftCutoff { date: Moment, time: MonotonicTime }

pub fn Reading.targets(self) -> List<Text> {
  claim every reference in @references { result.has(reference.name) }

  @references.map(reference => copy reference.name)
}

fn Reading.is_draft(self, drafts_since: DraftCutoff) -> Bool {
  @modified > drafts_since.date
    or (@arrived is some(time) and time > drafts_since.time)
    or @flaw is some(:open_for_writing)
}

// One drawing's time in quarantine.
pub data Stay { since: Moment, drawing: Reading }

pub fn Stay.is_draft(self, drafts_since: DraftCutoff) -> Bool {
  @drawing.flaw is not some(:not_a_file) and @drawing.is_draft(drafts_since)
}

// A name can be drawn again after it's quarantined, so it may have several drawings there.
pub data Glyph { live: Reading? = none, quarantined: List<Stay> = [] }

pub fn Glyph.newest_quarantined(self) -> read Stay? {
  claim (result is none) == @quarantined.is_empty()
  claim if result is some(newest) {
    every stay in @quarantined { stay.since <= newest.since }
  }

  @quarantined.max_by(stay => stay.since)
}

// Returns the drawing that a rescue would bring: the last draft to arrive, or else the last of all.
pub fn Glyph.first_to_return(self, drafts_since: DraftCutoff) -> read Stay? {
  claim (result is none) == @quarantined.is_empty()
  claim if result is some(chosen) { @returns_first(chosen, drafts_since) }

  @quarantined.max_by(stay => (stay.is_draft(drafts_since), stay.since))
}

pub spec fn Glyph.returns_first(self, chosen: Stay, drafts_since: DraftCutoff) -> Bool {
  @quarantined.has(chosen) and every stay in @quarantined {
    if stay.is_draft(drafts_since) == chosen.is_draft(drafts_since) {
      stay.since <= chosen.since
    } else {
      chosen.is_draft(drafts_since)
    }
  }
}

// Returns what's referred to by the drawing that a font gets, and by each draft in quarantine.
pub fn Glyph.references(self, drafts_since: DraftCutoff) -> List<Reference> {
  claim every reference: Reference {
    result.has(reference)
      == ((any stay in @quarantined {
        stay.is_draft(drafts_since) and stay.drawing.references.has(reference)
      })
        or if @live is some(drawing) {
          drawing.references.has(reference)
        } else {
          @first_to_return(drafts_since) is some(stay) and stay.drawing.references.has(reference)
        })
  }

  current = @current(drafts_since) else return []
  var found = copy current.references
  for stay in @quarantined {
    if stay.is_draft(drafts_since) { found.extend(stay.drawing.references) }
  }

  found
}

// Returns the drawing that a font gets: the live one, or else the one that a rescue would bring.
fn Glyph.current(self, drafts_since: DraftCutoff) -> read Reading? {
  if @live is some(drawing) { return drawing }
  (try @first_to_return(drafts_since)).drawing
}

pub fn Glyph.is_empty(self) -> Bool {
  claim if result { @live is none and @quarantined.size == 0 }

  @live is none and @quarantined.is_empty()
}

// Whether a font could use the glyph as it is, with no rescue and no doubt about its references.
pub fn Glyph.is_ready(self, drafts_since: DraftCutoff) -> Bool {
  claim if result { @live is some(drawing) and drawing.flaw is none }

  @live is some(drawing)
    and drawing.flaw is none
    and not @quarantined.any(stay => stay.is_draft(drafts_since) and stay.drawing.flaw is not none)
}

// Returns the flaws that keep the glyph called `name` from being ready, and where each one is.
pub fn Glyph.flaws(self, name: Str, drafts_since: DraftCutoff) -> List<(Place, Flaw)> {
  var found = List<(Place, Flaw)>()
  if @live?.flaw is some(flaw) { found.push((:live(name), flaw)) }
  for stay in @quarantined {
    if stay.is_draft(drafts_since) and stay.drawing.flaw is some(flaw) {
      found.push((:quarantined(name, stay.since), flaw))
    }
  }

  found
}

pub fn Glyph.is_linked(self) -> Bool {
  claim result == (@live is some(drawing) and drawing.flaw is some(:hard_linked))

  @live?.flaw is some(:hard_linked)
}

// A draft is work in progress, which its designer may not have added to a font yet.
pub fn Glyph.is_draft(self, drafts_since: DraftCutoff) -> Bool {
  // Any of the name's drawings can be one, but in quarantine only a regular file.
  claim result
    == ((@live is some(drawing) and is_new_work(drawing, drafts_since))
      or any stay in @quarantined {
        stay.drawing.flaw is not some(:not_a_file) and is_new_work(stay.drawing, drafts_since)
      })

  (@live is some(drawing) and drawing.is_draft(drafts_since))
    or @quarantined.any(stay => stay.is_draft(drafts_since))
}

pub fn Glyph.has_same_drafts(self, one: DraftCutoff, other: DraftCutoff) -> Bool {
  @live?.is_draft(one) == @live?.is_draft(other)
    and @quarantined.all(stay => stay.is_draft(one) == stay.is_draft(other))
}

spec fn is_new_work(drawing: Reading, drafts_since: DraftCutoff) -> Bool {
  drawing.modified > drafts_since.date
    or (drawing.arrived is some(time) and time > drafts_since.time)
    or drawing.flaw is some(:open_for_writing)
}

pub fn Glyph.set_quarantined(edit self, since: Moment, take drawing: Reading?) {
  @quarantined.retain(stay => stay.since != since)
  if take drawing is some(found) { @quarantined.push(Stay { since, drawing: found }) }
}
