# Notes

## Open questions
- **When is a save too late?** Designers take no lock, so a font can name a glyph at the instant
  that it's deleted. We hold the drawing in memory across the deletion, look again, and put it back
  if it's wanted. A font that's saved after that has a missing glyph.
- **What becomes of a quarantined drawing whose name was reused?** The font may have meant either
  one, so the older one stays in quarantine for as long as the name is wanted.
- **How much has to be rescanned to settle a doubt?** After lost events, the whole store. After a
  half-written file, just that file, since otherwise busy designers would stop every sweep.

## Rules that must always hold
1. Nothing that a font uses is deleted, whether it's used directly, or through any chain of
   components and alternates.
2. Nothing is deleted until it has spent the whole grace period in quarantine, and has passed a
   fresh check.
3. Nothing is quarantined or deleted while a manifest is half written, or while changes may have
   been missed.
4. If I save a font that needs a quarantined glyph, it comes back, and so do its components.
5. A rescue never overwrites a drawing that I saved under the same name.
6. A crash loses no drawing, and the next run says where each one that was being moved ended up.
