# Notes
There are no open questions. README.md explains the terms, and has the commands and the limits.

## Rules that must always hold
The claims in src/daemon.stet and src/sweeper.stet cite these by number.

1. Nothing that a font uses is deleted, whether it's used directly, or through any chain of
   components and alternates.
2. Nothing is deleted until it has spent the whole grace period in quarantine, and has passed a
   fresh check.
3. Nothing is quarantined or deleted while a manifest is half written, while a drawing in use is
   known to have a hard link, or while changes may have been missed.
4. If I save a font that needs a quarantined glyph, it comes back, and so do its components.
5. A rescue or a restore never overwrites a drawing that I saved under the same name.
6. A crash loses no drawing, and the next run says where each one that was being moved ended up.
7. A drawing that I've just saved or brought in is kept for the whole draft age, with all that it
   uses, even if my editor moved it aside for under a second. If the daemon saw it arrive in glyphs/,
   and hasn't since stopped or started over, that holds whatever its date. Otherwise its date
   decides, so a save into quarantine that leaves an old date makes no draft.
8. If `review` would list more than `--hold-over` drawings as a sweep plans, that sweep deletes only
   drawings that were on a list that I approved.
9. Once `keep` has answered `keeping`, neither that glyph nor anything it uses is deleted until I
   release it or remove the record.
10. An `approve`, `keep`, `release` or `restore` that has been answered survives a crash or a power
    failure.
11. When `restore` answers `restored`, the drawing that I named is the live one. A refused `restore`
    moves nothing, unless the refusal says that it may stand.
12. `status` and `preview` never disagree about a suspension or a hold.
13. Before each drawing that a sweep quarantines or begins to delete, it has looked at the disk since
    its last move.

## Other rules

### Flaws and suspensions
- A manifest or a drawing is flawed if it has no `end`, has a line that isn't in the format, is open
  for writing, can't be read, isn't a regular file or has a hard link, whatever made that.
- Any flawed manifest suspends sweeping. A flawed drawing does only if it's wanted or a draft, even
  one that's in quarantine, or that has just been kept or restored.
- Sweeping is also suspended while there are no fonts, while a rescue is outstanding, and while
  fonts/ has a symbolic link or a folder that can't be read.
- After lost events, the whole store is rescanned before sweeping resumes. After a half-written file,
  just that file is.
- Linux only says that a file is open to its owner and to root. For other files, `end` decides.
  At the instant that the daemon asks, another program's non-blocking open for writing can fail.
- What a drawing with a hard link refers to is still kept and rescued. A save under its other name,
  or that name's removal, is noticed by the next sweep at the latest. A manifest with one is checked
  for changes twice a second.
- Hidden names in fonts/ are ignored, and so are files there that don't end in .font, in any case.
- An answer gives at most 20 reasons for a suspension, in sorted order, and then
  `suspended: and N more`. It doesn't mention the hold then, so `why` gives a drawing's fate as if
  there were none.

### Files that have just gone
- A file that's moved away or removed has a second to return, in case an editor is saving it.
  - From when the watch reports it, a manifest, a folder of them, a record or a live drawing counts
    as flawed, and no rescue or restore takes the drawing's name. There's no such report at the start
    or among lost events.
  - From when any drawing is found gone, even an unused one, no sweep deletes what it led to, unless
    a sweep moved it. If its last version was never read whole, a sweep waits out the second, which
    no answer calls a suspension.

### Drafts
- A drawing that's seen to arrive in glyphs/, or to be written there, is a draft for the draft age
  from then, even if the clock is set. Its date is left alone, and a later one still counts.
- Moving a drawing out of quarantine by hand is an arrival, and so is a restore, even if events are
  then lost. A rescue isn't, and nor is a change of permissions or owner, or opening the file without
  writing to it.
- In quarantine, only a regular file can be a draft, so a link or a folder stays there unless
  something else wants its name.

### Rescues
- Rescues go on during a suspension, but wait for the rescan at the start or after lost events. A
  flawed manifest's own glyphs come back once it's whole, and so do a flawed keep list's. A rescue
  that fails is retried every 10 s.
- If a name has several drawings in quarantine, a rescue brings the last draft to arrive there, or
  with no draft, the last drawing. For this, a draft stays one until the next sweep begins.
- A rescue may also bring what an older drawing of a wanted name refers to, or what a font has
  dropped since the last sweep began. The next sweep quarantines that again.
- A reference to a glyph that has no drawing isn't an error. `why` reports it.

### Sweeps
- Each sweep first reads every file again, and watches for at least a second.
- Subfolders, symbolic links, unreadable files and other names in glyphs/ and quarantine/ are never
  swept. An unused drawing that has a mistake or a hard link is.
- If a quarantined drawing's name was reused, the older drawing stays in quarantine, with its
  components, for as long as the name is wanted.
- An unused drawing's components and alternates stay in quarantine until it can be deleted too, and
  go after it. That goes for each drawing of a name, and for one whose deletion fails, but not for
  one that turns up after the sweep was planned and isn't a draft. Where glyphs lead to each other,
  an alternate may go first, but a component only if they do so by components alone.
- Setting the clock while the daemon runs can lengthen a grace period, but never shortens one.

### Approvals, the keep list and restores
- What's approved after a sweep has planned waits for the next one. An empty list has no ID, so it
  can't be approved.
- An approval ends when the daemon finds its drawing gone from quarantine, whoever moved it. One
  that's put back by hand under the same path, before the daemon could record that, is still approved.
- Removing the approvals takes them back, except from a sweep that's under way and isn't holding.
- Either record's flaw refuses even a `keep` of a listed name, but no `restore`. `kept` is refused
  only if the flaw is the keep list's. A hard link to a record is no flaw.
- `keep` needs a name to have a drawing, and a flawed one will do. Keeping a name that's already
  listed adds no line to the history.
- A drawing that has a mistake or a hard link, or is open for writing, can be restored.
- A refusal is printed on standard output, like any other answer.

### Failures and the history
- On a full disk the daemon still moves, restores and deletes, and the history's lines go to standard
  error. Each move is also named there just before it's made, and after a crash that's the only
  account of it.
- After any other failure it suspends, and starts over 5 s later. It exits if the store is moved.
- A change that's saved stands even if the history can't be written, and its line then goes to
  standard error. One that a crash left unanswered may have been made, and if so it has its line.
- If the disk fails during a change, and again as that's undone, the refusal says that the change may
  stand. For a restore, the history says so too.
- The history is never trimmed. It can be moved or removed at any time.
- The daemon runs at niceness 19, and only one runs on a store. The socket is for its user and group,
  any of whom may approve, keep, release and restore. If it's removed, it's gone until the daemon is
  restarted.
