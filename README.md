# Glyph Store Sweeper
A type foundry's store fills up with drawings that no font uses, and nobody can stop work to clear
them out. This Linux daemon clears them while the designers keep saving. It first moves an unused
drawing into a quarantine folder, and brings it back with its components if a font needs it again. It
deletes the drawing only after a grace period and a fresh check.

## Try it
`stet build` writes the program to tmp/main. This example makes a small store whose one font doesn't
use the ampersand, and runs the daemon on it with short times. Once it's built, that takes about
15 seconds.

    stet build
    mkdir -p tmp/demo/fonts tmp/demo/glyphs
    printf 'name Harbor Sans\nglyph eacute\nend\n' > tmp/demo/fonts/harbor.font
    printf 'component e\ncomponent acute 120,0\nend\n' > tmp/demo/glyphs/eacute.glyph
    for name in e acute ampersand; do printf 'width 500\nend\n' > tmp/demo/glyphs/$name.glyph; done

    tmp/main serve tmp/demo --interval 2s --grace 1m --draft-age 0s &
    sleep 1
    tmp/main preview tmp/demo        # It would quarantine ampersand.
    tmp/main why tmp/demo acute      # harbor.font has eacute, which has the component acute.
    sleep 3; ls tmp/demo/quarantine  # ampersand is there now.
    printf 'glyph ampersand\nend\n' > tmp/demo/fonts/display.font
    sleep 1; ls tmp/demo/glyphs      # A font uses ampersand, so it's back.

    tmp/main simulate tmp/demo       # Four designers race the daemon, and check their drawings.
    tmp/main status tmp/demo
    kill $!

## How it decides
A *manifest* is a font's list of glyphs. A glyph's *drawing* can use other glyphs, as its components
or its alternates.

- A *draft* is a drawing that's open for writing, or that was saved or brought in recently. It may be
  work that isn't in a font yet.
- The *keep list* has the glyphs that staff have asked to keep.
- A glyph is *wanted* if it's in a font, is on the keep list or has a draft, or if a wanted glyph uses
  it. Any other glyph is *unused*.
- A *sweep* reads the whole store again. It deletes the unused drawings whose grace period is over,
  and moves the unused *live* ones, which are those in glyphs/, into quarantine.
- A *rescue* brings a wanted glyph back from quarantine. It doesn't wait for a sweep.
- A file is *flawed* if the daemon can't be sure what it says, as when it's half written. Sweeping is
  *suspended* while a manifest or a wanted drawing is flawed, or while changes may have been missed.

NOTES.md has the exact rules.

## Running it
`serve STORE` runs the daemon until SIGINT, SIGTERM or SIGHUP stops it, and then exits with 0.

| Option of `serve` | Default | Meaning |
|-|-|-|
| `--interval` | 1h | The pause before each sweep, including the first |
| `--grace` | 168h | How long a drawing stays in quarantine |
| `--draft-age` | 24h | How long a drawing is a draft, after it's saved or brought in |
| `--hold-over` | none | How many drawings may be waiting for deletion before they're all held for approval |

These commands ask the running daemon:

| Command | What it does |
|-|-|
| `status STORE` | Counts the fonts and drawings, and says when the next sweep is and what's holding it up |
| `preview STORE` | Lists what a sweep would do if it began now |
| `why STORE NAME` | Says why a glyph is kept, or what will become of it |
| `review STORE` | Gives each waiting drawing's path, bytes and the end of its grace period, and then the list's ID |
| `approve STORE ID` | Lifts the hold on that list, if `review` would still give it |
| `keep STORE NAME` | Puts a name on the keep list, so that it's wanted as if a font had it, whatever was approved |
| `release STORE NAME` | Takes a name off the keep list |
| `kept STORE` | Gives the keep list |
| `restore STORE PATH` | Brings back one drawing, by its path as `review` writes it |

A refusal answers `error: REASON`. Every command exits with 1 on a failure or a refusal, and with 2
for a wrong command line. While sweeping is suspended, `review` gives only the reasons, and `approve`
is refused. `keep`, `release`, `kept` and `restore` still work, except during the rescan at the start
or after lost events, and while the daemon waits to start over after a failure.

`simulate STORE` has simulated designers race the daemon, and exits with 1 if a drawing in use was
lost. It takes `--designers`, `--duration` and `--seed`. It leaves fonts and glyphs named sim1, sim2
and so on, so give it a scratch store.

### Reviewing large deletions
A drawing is *waiting* if it's in quarantine, unused, unapproved and of a kind that's swept, even if
its grace period isn't over. If more than `--hold-over` are waiting when a sweep plans, they're all
*held*, with their components and alternates, and that sweep deletes only approved drawings.
`status`, `preview` and the log then say `held: K waiting for approval`. Quarantining and rescues go
on.

Use `review` to see the list, `keep` or `restore` to take drawings off it, and `approve` to let the
rest go. These work with or without the option. Every other rule for deleting still applies to an
approved drawing, and one that's quarantined again is waiting again.

**A hold ends once `--hold-over` or fewer are waiting, even in the middle of a review.** Each sweep
counts afresh, so if you take enough drawings off a held list, the next sweep deletes the expired
ones that are left, unapproved. With `--hold-over 0`, every deletion waits for approval.

### Restoring a drawing
`restore STORE quarantine/a.glyph.1000000000123` moves that very drawing to glyphs/a.glyph, with its
bytes and date unchanged, and answers `restored glyphs/a.glyph`. It needn't be waiting. It then
counts as a drawing that you brought in: it's a draft for the draft age, its components and
alternates come back, and after that it's swept like any other. The name's other drawings stay in
quarantine, and the keep list is unchanged.

A restore is refused if no drawing in quarantine has exactly that path, if that's a kind that's never
swept, or if the name has a live drawing, which is never replaced. A component comes back as its last
draft, or else its last drawing, so to get an older one, restore that first.

To take a live glyph back to an older drawing, save a copy of the live one outside the store, and
then copy the older one over it:

    cp STORE/glyphs/a.glyph ~/a-before.glyph
    cp STORE/quarantine/a.glyph.1000000000123 STORE/glyphs/a.glyph

## The store
| Path | What it has |
|-|-|
| fonts/\*\*/NAME.font | Manifests, in any subfolders |
| glyphs/NAME.glyph | Live drawings |
| quarantine/NAME.glyph.TIME | Unused drawings, with when each arrived, in milliseconds since 1970 |
| quarantine/.NAME.glyph.TIME.deleting | A drawing whose deletion is being confirmed. After a crash, the next run puts it back |
| .sweeper/keep | The record of the keep list |
| .sweeper/approved | The record of the approved paths in quarantine/ |
| .sweeper/history | A line for each move, deletion, approval, keep, release and restore, and for each move that a crash interrupted |
| .sweeper/socket | The socket that the commands use |

A manifest has the lines `name TITLE` and `glyph NAME`. A drawing has `width N`, `contour X,Y …`,
`component NAME`, `component NAME X,Y` and `alternate NAME`. Both finish with `end`, and `#` begins
a comment. A glyph's name is 1 to 200 ASCII letters, digits, `_`, `.` or `-`, and a file is at most
64 MiB.

Each of the two *records* has an entry on each line, and then the line `end SUM`, where SUM is what
`sha256sum` gives for the lines above. A record that's damaged or unreadable suspends sweeping, and
`approve`, `keep` and `release` are refused until you repair or remove it. Removing the keep list
releases every name.

To use the socket yourself, send a command without its STORE as one line, such as `why acute`, and
read lines up to `end`. In the answer to `kept`, a glyph named `end` has a space after it.

## Limits

### These can lose a drawing
- The store has to be on one local file system, since Linux doesn't report other machines' writes.
- A font whose name begins with a dot protects nothing.
- A font that's saved after a deletion's last check is too late, and that drawing is gone.
- A hard link that's made after a sweep has read the file may go unseen by that sweep. If you then
  add a component under the other name, that sweep can still delete it.
- A save that leaves its file away for over a second counts as a removal, so a sweep can delete what
  only that file was keeping.
- An unused drawing that has a mistake, can't be read or is a symbolic link doesn't keep its
  components, so they can be deleted while it stays.
- A drawing that you save in quarantine is a draft, and comes back if its name has no live drawing.
  Otherwise it stays where it is, **with no new grace period**, so it can be deleted as soon as its
  draft age ends. So can all but the last to arrive, if a name has several drafts there.
- A save into quarantine that leaves an old date, as `cp -p` can, makes no draft, so the next sweep
  may delete it.
- The daemon trusts the date that it starts with, so a wrong one can shorten a grace period.
- A command that's given a `cp -al` snapshot acts on the working store, so `release` or `approve`
  there takes away the working store's protection.

### These can move a drawing that you didn't expect
- A drawing that you bring in is a draft, whatever its date, only if the daemon saw it arrive. If the
  daemon was stopped or events were lost, or it has since been restarted or started over after a
  failure, the file's date decides. So it does if you replace the whole glyphs/ folder.
- A restored drawing is still live after a restart, but its date decides then too. So the next sweep
  may quarantine it, and components that hadn't come back yet stay in quarantine.
- Removing a restored drawing can bring back the name's last one.
- If the disk fails during a restore, the drawing is put back. If that fails too, or a designer has
  already opened or saved it, the refusal says that the restore may stand.

### These can hold up the work
- Linux doesn't report a save through a hard link from elsewhere. So sweeping is suspended while a
  manifest or a drawing in use has a hard link, as they all do after `cp -al`. `status` names the
  first 20. Rescues go on, and sweeping resumes once the other names are removed. A power failure in
  the middle of a move can leave such a name in quarantine/, and the history says so.
- A Mac's `._NAME.glyph` suspends sweeping while it's a draft.
- A sweep that's under way waits for a flawed drawing even after it's dropped from its font, until
  the next sweep replaces it. `status` and `preview` describe a sweep that began now, so they don't
  call that a suspension.
- In a large store, font folders that keep arriving can hold up the first rescan, and so rescues.

### Other limits
- quarantine/ isn't made with the permissions of glyphs/, so it can be more public.
- After a crash, the history can call a drawing deleted if it was moved back by hand.
- If the store's path is over 80 bytes, give it from /, or it may be too long for the socket.

## What's proved
`stet prove` proves the following for every input. Most of it is about the daemon's *catalog*, which
is the store as it last read it. The daemon works in short *rounds*, and brings the catalog up to
date by a *look* at the disk. The next section has the jobs that these proofs leave out.

**What a font, the keep list or a draft uses is kept.**
- A glyph that a font, the keep list or a draft reaches, by any chain of components and alternates,
  is never judged unused, and nor is a draft.
- A drawing is a draft just if it's open for writing, or its date or the arrival that's recorded for
  it is after the sweep's *cutoff* for drafts. In quarantine it also has to be a regular file, and
  the name's other drawings make no difference.
- No glyph is judged unused while a manifest or a record is flawed, or while a draft or a glyph
  that's reached is flawed or is known to have a hard link, or its name is waiting to be rescued.
- Updating one font or glyph in the catalog drops no other.
- A file that's there but can't be read counts as flawed. So does a manifest or a drawing that has a
  hard link when it's read, or that Linux says is open for writing.

**Each check is fresh.**
- A drawing is quarantined or deleted only if the catalog from the latest look at the disk judged
  that glyph unused, after that look. The one exception is putting back a restore that failed.
- That look had no rescan outstanding for lost events. It ended by draining the watch, after the
  last file that it read, and no file was then listed as changed.
- Before each drawing that a sweep quarantines or begins to delete, it has looked at the disk since
  its last move, even one that failed. Hiding a drawing, putting it back and removing its file each
  count as a move. So no two drawings share a look.
- A deletion also needs the grace period to be over, by a time that was read after that look. A
  grace period begins no earlier than the look before the drawing's move. Setting the date while the
  daemon runs can't speed up the clock that measures it, but a restart trusts the new date.

**A deletion that races a save is undone.**
- A drawing is first hidden, by a rename, and its file is removed only if a later look finds that
  the glyph is still unused. Otherwise it's put back before the round ends, unless that round fails.
- The file is removed only after it has passed two more checks: that it isn't open or newly saved,
  and that no drawing that's away for a save refers to it.

**A hold lets only approved drawings go.**
- A sweep counts the waiting drawings before it plans, and holds just when its count is more than
  `--hold-over`. It works out afresh which glyphs are wanted, by the drafts of that moment.
- A sweep that's holding begins a deletion only if the latest look found that drawing approved.
- An approval adds just the paths of a list that has the given ID.
- The path that's chosen for a drawing that goes into quarantine is never one that's already
  approved.

**What staff decide is saved.**
- `keep` puts its name on the list, and no change takes a name off but its own `release`.
- Every `approve`, `keep` and `release` is refused while a record is flawed, as one that can't be
  read is. Each succeeds only after its record has been durably saved.

**A restore moves the drawing that you named.**
- A restore succeeds only after the file at exactly the path that you gave has been renamed to
  glyphs/NAME.glyph, and both folders have then been synced, glyphs/ first.
- It tries no move if the catalog has no drawing at that path, if that's a symbolic link, a folder
  or unreadable, or if the name has a live drawing.

**Rescues are tried, and overwrite nothing.**
- If a wanted glyph has no live drawing, each round that doesn't fail tries to rescue its last draft
  in quarantine, or else its last drawing, up to 200 glyphs a round. A rescue waits during the rescan
  after lost events, if the live drawing has only just gone, or if it's waiting for a retry.
- Outside .sweeper/, the daemon removes only files in quarantine, and moves and creates files only by
  calls that refuse to replace one. So no rescue or restore overwrites a drawing.

**Each move is on record first.** It's in a batch that was durably saved. If the disk was too full
for that, a line is logged before the move.

## What's only tested
- **Reading the store.** The tests check that the catalog matches the disk. That takes in parsing,
  which paths count and are watched, and that each sweep's rescan reads every file.
- **Drafts.** They check that arrivals are recorded, and that a sweep's cutoff is worked out from the
  draft age.
- **Editors.** They check that the daemon waits for a file that has been moved aside, and keeps what
  it leads to.
- **Sweeps.** They check that unused drawings do get swept, that an unused drawing's components
  outlast it, and that the two last checks before a deletion answer rightly. They also check that
  the look between two moves notices a manifest or a drawing that has just been saved.
- **Holds.** They check that `review` gives the count that a sweep does, that an approved list is the
  one that `review` showed, and that a held drawing keeps its components. They also check that a
  sweep uses the path that was chosen for a drawing, and that `status` and `preview` agree.
- **Records.** They check that a record reads back, that damage is noticed and that a refusal changes
  nothing.
- **Restores.** They check that a valid request is accepted, that a restore that fails midway is
  undone, and that the drawing becomes a draft.
- **Rescues.** They check that rounds keep coming, that a rescue's waits end, that rescues succeed and
  that nothing else is rescued.
- **Crashes.** They check that a hidden drawing is put back after a failure or a crash, what the next
  run makes of a saved batch, and what the history and the log say.
- **The commands.** They check the options, and the answers on the socket.

`stet test --scripts` runs the tests, of which there are three main kinds:
- The running daemon is compared with a plain model of NOTES.md, on drawn stores with chains,
  cycles, drafts, old dates, hard links, torn files and several drawings of one name, through edits,
  saves in quarantine, sweeps, holds, approvals, keeps, releases, restores and restarts.
- On a simulated machine, a designer saves before each of the daemon's file operations in turn, also
  with a failure, a full disk, a signal or a crash just after. And the daemon is killed, loses power
  or meets a failing disk in each kind of move, and is killed in a move while the date is being set.
  Each kind of change meets a kill, a power failure and a failing disk too. So does a restore, and a
  designer saves before each step of it and of its undoing. Before each step of a sweep, a drawing is
  also moved aside, or opened or saved in quarantine.
- The scripts in test/ run the real program against simulated designers, overflow the kernel's watch
  queue, give it a manifest of 64 MiB, save through hard links, bring in old drawings while it
  deletes 10,000, snapshot a store of 100,000, hold and approve 40,000, restore from among 40,000,
  and kill it in the middle of moving 20,000.

## Speed
These were measured by hand. A store of 300,000 drawings took 13 s to read and 220 MB of memory, and
a rescue took 6 ms. With a snapshot of 100,000, of which 60,000 were in use, the daemon used under 3%
of a processor between sweeps. Its slowest answer took 0.6 s and its slowest rescue 0.8 s, both
during a sweep. With 40,000 of 100,000 waiting, `review` and `approve` each took about 0.1 s,
`restore` 10 ms and `status` 5 ms. With `--hold-over` or a flawed drawing in use, the first `status`
after a change took about 0.1 s.
