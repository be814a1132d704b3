// Bringing back the one drawing that staff have chosen from quarantine.
import io
import ./catalog { Catalog }
import ./changes { Refusal }
import ./glyphs { Flaw }
import ./journal
import ./moves { Move }
import ./observer { Observer }
import ./places
import ./store { Store, live_path }

// Returns the answer, once the move is durable.
pub fn make(store: Store, edit observer: Observer, path: Str) -> Text {
  move = decide(observer.catalog, path)
  {
    journal.begin(store, [copy move]).announce(move)
    store.rescue(move)
    journal.finish(store, :restore, [copy move])
  } catch io.Error(e) {
    fail Refusal { reason: "{path} can't be restored: {e}" }
  }

  observer.note_arrival(move.name)
  "restored {live_path(move)}"
}

// Returns the move that's asked for. It fails unless `path` is written as `review` would write it.
pub fn parse(path: Str) -> Move {
  some(:quarantined(name, since)) = places.place_of(path) else fail Refusal {
    reason: "give the drawing's path as `review` does, quarantine/NAME.glyph.TIME",
  }

  Move { action: :restore, name, since }
}

fn decide(catalog: Catalog, path: Str) -> Move {
  move = parse(path)
  drawing = catalog.quarantined(move.name, move.since)
    else fail Refusal { reason: "there's no drawing at {path}" }
  if drawing.flaw is some(flaw) and flaw is :not_a_file | :unreadable(_) {
    fail Refusal { reason: "{path} is left alone, because it {flaw}" }
  }

  // The live drawing may be a designer's newer work, so it's neither replaced nor moved aside.
  if catalog.glyphs[move.name].live is some(live) {
    state = if live.flaw is some(:just_gone) { "{Flaw.just_gone}" } else { "is in the way" }
    fail Refusal { reason: "{live_path(move)} {state}" }
  }

  move
}
