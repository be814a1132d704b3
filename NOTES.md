# Notes

## Open questions
- Should a save into quarantine count if it leaves an old date, as `cp -p` does? The ticket makes a
  draft there only of what's recently dated or open, so for now rule 14 doesn't cover that save.

## Rules that must always hold
1. Nothing that a font uses is deleted, whether it's used directly, or through any chain of
   components and alternates.
2. Nothing is deleted until it has spent the whole grace period in quarantine, and has passed a
   fresh check.
3. Nothing is quarantined or deleted while a manifest is half written, or while changes may have
   been missed.
4. If I save a font that needs a quarantined glyph, it comes back, and so do its components.
5. A rescue or a restore never overwrites a drawing that I saved under the same name.
6. A crash loses no drawing, and the next run says where each one that was being moved ended up.
7. Nothing is quarantined or deleted while a drawing in use is known to have a hard link.
8. A drawing that the daemon saw me bring in is kept, with all that it uses, for the whole draft age,
   whatever its date, unless the daemon has since stopped or started over.
9. A sweep that finds more than `--hold-over` drawings waiting deletes only drawings that were on a
   list that I approved.
10. Once `keep` has answered `keeping`, neither that glyph nor anything it uses is deleted until I
    release it or remove the record.
11. A change that has been answered survives a crash or a power failure.
12. When `restore` answers `restored`, the drawing that I named is the live one, and a crash or a
    power failure doesn't undo that.
13. A refused `restore` moves nothing.
14. A drawing that I've just saved isn't deleted during the draft age, and neither is anything that it
    uses, even if my editor moved it aside for under a second.
15. While `review` would list more than `--hold-over` drawings, no sweep plans an unapproved deletion.
16. `status` and `preview` never disagree about a suspension or a hold.

## Other rules
- A manifest is flawed if it has no `end`, has a line that isn't in the format, is open for writing,
  can't be read, isn't a regular file or has a hard link. Any of those suspends sweeping, and
  `status` names the file.
- After lost events, the whole store is rescanned before the doubt is settled. After a half-written
  file, just that file is.
- A manifest, a folder of them or a live drawing that's moved away or removed counts as flawed for a
  second, in case an editor is saving it. So an older drawing isn't rescued in its place until then.
  That needs the watch to have reported it, so not at the start or among lost events.
- For a second after a drawing is found gone from glyphs/ or quarantine/, no sweep deletes what it
  led to, even if it was unused. If its last version was never read whole, a sweep waits out that
  second, which no answer calls a suspension. Neither applies to a drawing that a sweep moved.
- A flawed drawing suspends sweeping only if a font or a draft leads to it, or it's a draft itself.
  A drawing that's open for writing counts as a draft.
- A hard link is such a flaw, whatever made it, even a power failure. What the drawing refers to is
  still kept and rescued. A save under its other name, or that name's removal, is noticed by the next
  sweep at the latest. An unused drawing with a hard link is swept like any other.
- A drawing that's seen to arrive in glyphs/, or to be written there, is a draft for the draft age
  from then, even if the clock is set. Its date is left alone, and a later one still counts. Moving
  one out of quarantine by hand is an arrival. The daemon's own rescues aren't, and nor is a change
  of permissions or owner, or opening the file without writing to it.
- The date alone decides for a drawing that came while the daemon was stopped, among lost events or
  with a whole new glyphs/ folder, and for every drawing once the daemon has started over.
- Linux only says that a file is open to its owner and to root. For other files, `end` decides.
  At the instant that the daemon asks, another program's non-blocking open for writing can fail.
- Sweeping is also suspended while there are no fonts, while a rescue is outstanding, and while
  fonts/ has a symbolic link or a folder that can't be read.
- Rescues go on during those suspensions, but wait for the rescan at the start or after lost events.
  A flawed manifest's own glyphs come back once it's whole, and one with a hard link is checked
  for changes twice a second. A rescue that fails is retried every 10 s.
- An answer gives at most 20 reasons for a suspension, in sorted order, and then
  `suspended: and N more`.
- Hidden names in fonts/ are ignored, and so are files there that don't end in .font, in any case.
- Subfolders, symbolic links, unreadable files and other names in glyphs/ and quarantine/ are never
  swept. In quarantine, only a regular file can be a draft, so a link or a folder stays there
  unless something else wants its name.
- A reference to a glyph that has no drawing isn't an error. `why` reports it.
- Any drawing in quarantine that's recently dated or open for writing is a draft, so its name and all
  that it uses are wanted. If the name has a live drawing, the draft stays where it is, and if it's
  flawed it suspends sweeping from there.
- If a name has several drawings in quarantine, a rescue brings the last draft to arrive there, or
  with no draft, the last drawing. For this, a draft stays one until the next sweep begins.
- If a quarantined drawing's name was reused, the older drawing stays in quarantine, with its
  components, for as long as the name is wanted.
- A rescue may also bring what an older drawing of a wanted name refers to, or what a font has
  dropped since the last sweep began. The next sweep quarantines that again.
- An unused drawing's components and alternates stay in quarantine until it can be deleted too, and
  go after it. That goes for each drawing of a name, and for one whose deletion fails, but not for
  one whose references can't be read, or that turns up after the sweep was planned and isn't a
  draft. Where glyphs lead to each other, an alternate may go first, but a component only if they do
  so by components alone.
- An unused drawing that has a mistake, can't be read or is a symbolic link holds back no deletion,
  so its components can be deleted while it stays.
- To delete a drawing, it hides it, looks again, and puts it back if it's wanted, open for writing or
  newly saved. A font that's saved after that look has a missing glyph.
- Each sweep first reads every file again, and watches for at least a second.
- Setting the clock while the daemon runs can lengthen a grace period, but never shortens one. It
  trusts the date that it starts with.
- On a full disk it still moves and deletes, and the history's lines go to standard error. Each move
  is also named there just before it's made, and after a crash that's the only account of it.
- After any other failure it suspends, and starts over 5 s later. It exits if the store is moved.
- It runs at niceness 19, and only one runs on a store. The socket is for its user and group, any
  of whom may approve, keep, release and restore. If it's removed, it's gone until the daemon is
  restarted.
- The history is never trimmed. It can be moved or removed at any time.
- A sweep counts the waiting drawings as `review` would at the moment that it plans. What's approved
  after that waits for the next sweep. No hold carries over from the sweep before.
- Answers describe a sweep that began now. One that's already under way still waits for a flawed
  drawing that has been wanted since it began, until the next sweep replaces it.
- While sweeping is suspended, no answer mentions the hold, so `why` gives a drawing's fate as if
  there were none.
- A refusal is printed on standard output, like any other answer. An empty list has no ID, so it
  can't be approved.
- Either record's flaw refuses every `approve`, `keep` and `release`, even a `keep` of a listed name,
  but no `restore`. `kept` is refused only if the flaw is the keep list's, whose glyphs then come
  back once it's whole.
- A record that's moved away or removed counts as flawed for a second, like a manifest. A hard link
  to one is no flaw. Removing the approvals takes them back, except from a sweep that's under way
  and isn't holding.
- `keep` takes a name to have a drawing if `why` does, so keeping a flawed one suspends sweeping.
  Keeping a name that's already listed adds no line to the history.
- An approval ends when the daemon finds its drawing gone from quarantine, whoever moved it. One
  that's put back by hand under the same path, before the daemon could record that, is still approved.
- A change that's saved stands even if the history can't be written, and its line then goes to
  standard error. One that a crash left unanswered may have been made, and if so it has its line.
- If the disk fails during a change, and again as that's undone, the refusal says that the change may
  stand.
- A restored drawing counts as seen to arrive, even if events are then lost.
- `restore` is refused for a second after the name's live drawing is moved away or removed, in case
  an editor is saving it.
- A drawing that has a mistake or a hard link, or is open for writing, can be restored. It then
  suspends sweeping like any other flawed draft.
- `restore` works on a full disk, as a rescue does. If its move can't be made durable, the drawing is
  put back under its old path. If that fails too, or a designer has already opened or saved it, the
  refusal and the history say that the restore may stand.
