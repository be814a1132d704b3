// When each drawing was seen to arrive in glyphs/, or to be saved there.
//
// A file's date can't say, since `mv` and `cp -p` keep an old one. These times are monotonic, so
// setting the date cuts no draft short.
import unix
import ./glyphs { Reading }
import ./places { Place }

data OwnMove { inode: Int, is_reported: Bool = false }

pub type Arrivals {
  times: Map<Place, MonotonicTime> = Map(),
  // The daemon's own moves into glyphs/ look like arrivals. Each is here until it's read again.
  own_moves: Map<Text, OwnMove> = Map(),
}

pub fn Arrivals.new() -> Arrivals { Arrivals {} }

pub fn Arrivals.note(edit self, place: Place, change: unix.Change, now: MonotonicTime) {
  :live(name) = place else return

  // A file that's only listed came with its folder, so nobody saw it arrive.
  if change.is_folder or change.was_listed { return }
  is_new_file = change.kind is :created | :moved_here
  if is_new_file and edit @own_moves.get(name) is some(own_move) and not own_move.is_reported {
    own_move.is_reported = true
  } else if is_new_file or change.kind is :written {
    @times[place] = now
  }
}

pub fn Arrivals.add(edit self, name: Str, now: MonotonicTime) { @times[Place.live(name)] = now }

// A drawing's time goes with it, since one can arrive just as a sweep quarantines its name.
pub fn Arrivals.follow(edit self, from: Place, to: Place) {
  if @times.swap_remove(from) is some(time) {
    @times[to] = time
  } else {
    _ = @times.swap_remove(to)
  }
}

// It has to come before the watch is next read.
pub fn Arrivals.note_own_move(edit self, name: Str, since: Moment, inode: Int) {
  @follow(:quarantined(name, since), :live(name))
  @own_moves[name] = OwnMove { inode }
}

// Linux reports two moves to one name as one, if nothing comes between them. So what was taken for
// the daemon's is also an arrival, if another file is `found` there.
pub fn Arrivals.confirm_own_move(edit self, place: Place, found: Reading?, now: MonotonicTime) {
  :live(name) = place else return
  some(OwnMove { inode, is_reported: true }) = @own_moves.get(name) else return
  if found is some(drawing) and drawing.inode != inode { @times[place] = now }
  _ = @own_moves.swap_remove(name)
}

// If the event for one was lost, the next arrival mustn't be taken for it.
pub fn Arrivals.forget_own_moves(edit self) { @own_moves = Map() }

pub fn Arrivals.forget_until(edit self, cutoff: MonotonicTime) {
  @times.retain((_, time) => time > cutoff)
}

// Adds to a reading when its file arrived.
pub fn Arrivals.stamp(self, place: Place, take found: Reading?) -> Reading? {
  claim (result is none) == (old found is none)
  claim if old found is some(reading) {
    result == Reading { ..reading, arrived: @times.get(place) }
  }

  Reading { ..(try take found), arrived: @times.get(place) }
}
