// An approval covers one stay, so it's taken off the record once its drawing has left quarantine.
import ./catalog { Catalog }
import ./observer { Observer }
import ./places
import ./store { Store }

pub fn drop_spent(store: Store, edit observer: Observer) {
  // It approves nothing new, and leaves the keep list alone.
  claim before Store.save_record(_, record, saved) {
    record is :approved
      and every path in saved { (old observer).catalog.approvals.entries.has(path) }
  }

  if not observer.take_approval_check() { return }
  paths = unspent(observer.catalog)
  if paths.size == observer.catalog.approvals.entries.size { return }
  store.save_record(:approved, paths) catch e {
    Log.line("can't drop spent approvals, so the next sweep will try again: {e}")
  }
}

// Returns the approved paths whose drawings are still in quarantine.
fn unspent(catalog: Catalog) -> Set<Text> {
  claim every path in result { catalog.approvals.entries.has(path) }

  var paths = catalog.approvals.entries
  paths.retain(path => {
    places.place_of(path) is some(:quarantined(name, since))
      and catalog.glyphs.get(name) is some(glyph)
      and glyph.quarantined.any(stay => stay.since == since)
  })

  paths
}
