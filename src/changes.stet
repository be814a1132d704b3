// What staff can change, when that's refused, and how it's saved.
import io
import ./answers
import ./catalog { Catalog }
import ./glyphs { DraftCutoff }
import ./holds
import ./journal
import ./places { Record }
import ./records { Listing }
import ./store { Store }

pub type Change = approve(list_id: Text) | keep(name: Text) | release(name: Text)

pub data Refusal { reason: Text }

// All of a record's entries after a change, and what to say once they're saved.
data Update { record: Record, entries: Set<Text>, answer: Text, history_entry: Text }

// Returns the answer, once the change is durable. The catalog learns of it from the watch.
pub fn make(store: Store, catalog: Catalog, change: Change, drafts_since: DraftCutoff) -> Text {
  claim if succeeds {
    last decide(_, asked, _) returned decided
      and asked == change
      and if decided.entries == catalog.listing(decided.record).entries {
        Store.sync_record(record: decided.record) returned _
      } else {
        last Store.save_record(_, record, saved) returned _
          and record == decided.record
          and saved == decided.entries
      }
  }

  update = decide(catalog, change, drafts_since)
  save(store, update, catalog.listing(update.record)) catch io.Error(e) {
    fail Refusal { reason: "the change can't be saved: {e}" }
  }

  update.answer
}

fn decide(catalog: Catalog, change: Change, drafts_since: DraftCutoff) -> Update {
  // A flawed record's entries are unknown, so a save would lose them.
  claim if catalog.keep_list.flaw is not none or catalog.approvals.flaw is not none { fails }

  claim if succeeds and change is :keep(kept) {
    result.record is :keep and result.entries.has(kept)
  }

  // A name only leaves the keep list by its own release.
  claim if succeeds and result.record is :keep {
    every listed in catalog.keep_list.entries {
      result.entries.has(listed) or change == :release(listed)
    }
  }

  // Just the list whose ID was given is added to the approvals.
  claim if succeeds and result.record is :approved {
    last holds.list_id(list) returned id
      and change == :approve(id)
      and (every drawing in list { result.entries.has(drawing.path()) })
      and every path in result.entries {
        catalog.approvals.entries.has(path) or any drawing in list { drawing.path() == path }
      }
  }

  for record in Record.all {
    if answers.doubt_about(catalog, record) is some(reason) { fail Refusal { reason } }
  }

  match change {
    :approve(list_id) => approve(catalog.marked_afresh(drafts_since), list_id)
    :keep(name) => keep(catalog, name)
    :release(name) => release(catalog, name)
  }
}

fn approve(catalog: Catalog, list_id: Str) -> Update {
  if catalog.is_suspended() {
    fail Refusal { reason: "sweeping is suspended, and `review` says why" }
  }

  waiting = holds.to_review(catalog)
  if waiting.is_empty() or holds.list_id(waiting) != list_id {
    fail Refusal { reason: "that isn't the ID of the list that's waiting, so review it again" }
  }

  var entries = catalog.approvals.entries
  entries.extend(waiting.map(drawing => drawing.path()))
  answer = "approved {waiting.size}"
  Update { record: :approved, entries, answer, history_entry: "{answer} on list {list_id}" }
}

fn keep(catalog: Catalog, name: Str) -> Update {
  var entries = catalog.keep_list.entries
  is_new = entries.add(name)
  if is_new and not catalog.glyphs.has(name) {
    fail Refusal { reason: "there's no drawing of {name}" }
  }

  answer = "keeping {name}"
  Update { record: :keep, entries, answer, history_entry: answer }
}

fn release(catalog: Catalog, name: Str) -> Update {
  var entries = catalog.keep_list.entries
  if not entries.swap_remove(name) { fail Refusal { reason: "{name} isn't on the keep list" } }
  answer = "released {name}"
  Update { record: :keep, entries, answer, history_entry: answer }
}

fn save(store: Store, update: Update, earlier: Listing) {
  // The save that put these entries there may have been interrupted before it was durable.
  if update.entries == earlier.entries { return store.sync_record(update.record) }

  {
    journal.begin_change(store, update.record, update.entries, update.history_entry)
    save_or_roll_back(store, update, earlier)
  } catch e {
    journal.recover_change(store)
    fail e
  }

  journal.finish_change(store, [copy update.history_entry])
}

fn save_or_roll_back(store: Store, update: Update, earlier: Listing) {
  store.save_record(update.record, update.entries) catch e {
    roll_back(store, update.record, earlier) catch _ {
      fail Refusal { reason: "the change can be neither saved nor undone, so it may stand: {e}" }
    }

    fail e
  }
}

// A save that fails may still have replaced the file.
fn roll_back(store: Store, record: Record, earlier: Listing) {
  found = store.read_record(record) else Listing {}
  if found != earlier { store.save_record(record, earlier.entries) }
}
