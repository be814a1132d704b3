// Bringing back the one drawing that staff have chosen from quarantine.
import io
import ./catalog { Catalog }
import ./changes { Refusal }
import ./glyphs { Flaw, Reading }
import ./journal
import ./moves { Move }
import ./observer { Observer }
import ./places
import ./store { Store, live_path, quarantined_path }

// Returns the answer, once the move is durable.
pub fn make(store: Store, edit observer: Observer, path: Str) -> Text {
  // The file at that very path was moved, that was then synced, and it wasn't undone.
  claim if succeeds {
    last Store.rescue(_, moved) returned _
      and quarantined_path(moved) == path
      and result == "restored {live_path(moved)}"
      and Store.put_back never called
      and after Store.rescue returned _ { Store.sync(_, :restore) returned _ }
  }

  // No move is tried if the request is refused for what it asks.
  claim before Store.rescue(_, moved) {
    last decide(_, asked) returned decided and asked == path and decided == moved
  }

  move = decide(observer.catalog, path)
  move_or_undo(store, edit observer, move) catch io.Error(e) {
    journal.finish_restore(store, move, :not_made)
    fail Refusal { reason: "{path} can't be restored: {e}" }
  }

  observer.note_arrival(move.name)
  journal.finish_restore(store, move, :made)
  "restored {live_path(move)}"
}

// Returns the move that's asked for. It fails unless `path` is written as `review` would write it.
pub fn parse(path: Str) -> Move {
  claim if succeeds {
    result.action is :restore and quarantined_path(result) == path
  }

  some(:quarantined(name, since)) = places.place_of(path) else fail Refusal {
    reason: "give the drawing's path as `review` does, quarantine/NAME.glyph.TIME",
  }

  Move { action: :restore, name, since }
}

fn decide(catalog: Catalog, path: Str) -> Move {
  // It's a readable file in quarantine, and its name has no live drawing, not even one in a save.
  claim if succeeds {
    catalog.glyphs.get(result.name) is some(glyph)
      and glyph.live is none
      and any stay in glyph.quarantined {
        stay.since == result.since and stay.drawing.flaw is not some(:not_a_file | :unreadable(_))
      }
  }

  move = parse(path)
  drawing = catalog.quarantined(move.name, move.since)
    else fail Refusal { reason: "there's no drawing at {path}" }
  if drawing.flaw is some(flaw) and flaw is :not_a_file | :unreadable(_) {
    fail Refusal { reason: "{path} is left alone, because it {flaw}" }
  }

  // The live drawing may be a designer's newer work, so it's neither replaced nor moved aside.
  if catalog.glyphs[move.name].live is some(live) {
    state = if live.flaw is some(:just_gone) { "{Flaw.just_gone}" } else { "is in the way" }
    fail Refusal { reason: "{live_path(move)} {state}" }
  }

  move
}

// If it fails with an `io.Error`, nothing has moved.
fn move_or_undo(store: Store, edit observer: Observer, move: Move) {
  journal.begin(store, [copy move]).announce(move)
  {
    store.rescue(move)
    store.sync(:restore)
  } catch e {
    // Either of these means that someone else got there first. After another, it may have moved.
    if e.reason is :exists | :missing { fail e }
    is_undone = undo(store, edit observer, move) catch _ { false }
    if is_undone { fail e }
    journal.finish_restore(store, move, :may_stand)
    fail Refusal { reason: "the restore can be neither saved nor undone, so it may stand: {e}" }
  }
}

// Returns whether the drawing is durably at its old path. A designer's save mustn't go there in its
// place, since that path may be expired and approved. One can come just before the rename, so we
// look again afterward.
fn undo(store: Store, edit observer: Observer, move: Move) -> Bool {
  if store.top.exists(quarantined_path(move)) { return true }
  drawing = observer.catalog.quarantined(move.name, move.since)
    else panic("a restored drawing is in the catalog")
  if not is_untouched(store.read(:live(move.name)), drawing) { return false }
  store.put_back(move)
  if not is_untouched(store.read(:quarantined(move.name, move.since)), drawing) {
    store.rescue(move)
    return false
  }

  // If its moment in glyphs/ counted as an arrival, it would be a draft, and be rescued.
  observer.discount_arrival(move.name, move.since)
  store.sync(:quarantine)
  true
}

fn is_untouched(found: Reading?, earlier: Reading) -> Bool {
  found is some(drawing)
    and drawing.inode == earlier.inode
    and drawing.modified == earlier.modified
    and drawing.flaw is not some(:open_for_writing)
}
