// Bringing wanted glyphs back from quarantine.
//
// Rescues go on while sweeping is suspended, since they can lose nothing.
import ./catalog { Catalog }
import ./journal
import ./moves { Move }
import ./observer { Observer }
import ./store { Store }

const retry_time = 10s

// `retries` has when each rescue that failed is next tried.
pub type Rescues { retries: Map<Text, MonotonicTime> = Map() }

pub fn Rescues.new() -> Rescues { Rescues {} }

pub fn Rescues.make_batch(edit self, store: Store, edit observer: Observer) {
  claim if succeeds {
    last Rescues.due returned due and every wanted in due { Store.rescue(move: wanted) called }
  }

  now = Clock.monotonic()
  @retries.retain((name, at) => now < at and observer.catalog.marks.unready.has(name))
  batch = @due(observer.catalog)
  if batch.is_empty() { return }
  record = journal.begin(store, batch)
  var made = List<Move>()
  for move in batch {
    record.announce(move)
    store.rescue(move) catch e {
      // If a designer took the name first, the watch is about to say so.
      if e.reason is not :exists { Log.line("can't rescue {move.name}: {e}") }
      @retries[move.name] = now + retry_time
      continue
    }

    observer.discount_arrival(move.name, move.since)
    Log.line("rescued {move.name}")
    made.push(move)
  }

  journal.finish(store, :rescue, made)
}

pub fn Rescues.due(self, catalog: Catalog) -> List<Move> {
  // Unless the batch is full, it has each wanted glyph in quarantine that isn't waiting for a
  // retry.
  claim result.size == journal.max_batch_size or every name in catalog.marks.unready {
    if moves.rescue_of(catalog, name) is some(move) { result.has(move) or @retries.has(name) }
  }

  var batch = List<Move>()
  for name in catalog.marks.unready {
    if batch.size == journal.max_batch_size { break }
    if @retries.has(name) { continue }
    if moves.rescue_of(catalog, name) is some(move) { batch.push(move) }
  }

  batch
}
