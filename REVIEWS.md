# Reviews
Bugs 1, 2, 4, 5 and 9 have since been fixed. README.md gives the others as limits.

## 2027-01-06, after `restore` was added
I read the code, and ran the built program. Unless a case says otherwise, a.font has only z, which
is live, every file's date is a year old, a drawing is just `end`, and the options are
`--interval 2s --grace 1h --draft-age 1h`. A drawing whose time begins 1000000000 is long expired.

### Bugs, worst first
**1. A sweep deletes unapproved drawings while more than `--hold-over` are waiting.**
- Input: quarantine has a.glyph.1000000000001, a.glyph.1000000000002, a.glyph.1000000000003, and an
  expired b and c. Serve with `--interval 10s --draft-age 10s --hold-over 2`. At 3 s, restore the
  first a. At 9 s, save b.font with no `end`, and at 16 s finish it. a stopped being a draft at 13 s.
- Right answer: four are waiting when the sweep plans, so it's held and deletes nothing. See
  "Reviewing large deletions" in README.md, and "A sweep counts the waiting drawings as `review`
  would at the moment that it plans" in NOTES.md.
- What it did: it deleted b and c for good, with no approval.
- It needs no suspension. With `--interval 5s --draft-age 3s` and the restore at 2.3 s, at 5.6 s
  `status` said `held: 4 waiting for approval`, `preview` said `0 to delete`, and `why b` said that
  b `is waiting for approval`. By 7 s, with nothing changed, b and c were deleted.

**2. A drawing that was saved seconds ago is deleted, if it isn't its name's last in quarantine.**
- Input: quarantine has a.glyph.1000000000123, and another a from a minute ago. Start the daemon, and
  at once save `width 7` and `end` into the expired one, where it is.
- Right answer: it's kept for the hour, since README.md gives `--draft-age` as how long "a drawing
  that has just been saved" is kept. Without the other a, the same save is kept, and is rescued.
- What it did: it deleted the file 3 s after the save, and the new work was lost.

**3. Taking a restored drawing away brings back one that nobody asked for, which blocks `restore`.**
- Input: the three drawings of a from bug 1, with `--interval 1h`. Restore the first. It's the wrong
  one, so remove glyphs/a.glyph, or move it out of glyphs/. 2 s later, restore the second.
- Right answer: `restored glyphs/a.glyph`, with the third still in quarantine. No font, keep or
  draft wants a, and the ticket says that the name's other drawings stay there. The open question in
  NOTES.md is only about a glyph that's in use.
- What it did: it rescued the third, and answered `error: glyphs/a.glyph is in the way`, while
  `why a` said `no font or draft is known to use a`. Asking in the first second is refused too. A
  designer who then removes what's in the way loses the name's last drawing.

**4. A link or a folder in quarantine is moved into glyphs/, and stops all sweeping.** The author of
`restore` noticed this too.
- Input: quarantine has a symbolic link s.glyph.1000000000123 and a folder d.glyph.1000000000123,
  both made just now. u is live and unused.
- Right answer: both stay where they are, and u is quarantined. Nothing refers to either, NOTES.md
  says that those kinds are never swept, and `restore` is meant to refuse to move them.
- What it did: it logged `rescued s` and `rescued d`. `status` then said
  `suspended: glyphs/s.glyph isn't a regular file`, and the same of d, and u stayed live.

### Known gaps, for the owner to decide
README.md or NOTES.md names each of these. I saw each happen, and each could hurt a user.
- **A restart ends a restore's draft age.** I restored aring, killed the daemon and started it
  again. Its component ring never came back, and aring was in quarantine again 3 s after `restored`.
  Nothing was deleted, but the ticket says that a crash doesn't undo a restore. Removing quarantine/
  has the daemon start over, and it then quarantined a restored drawing too. An old drawing that's
  brought in while the daemon is stopped goes the same way. Should arrivals be saved?
- **One typo costs a drawing its components.** A recently quarantined aring had `component ring` and
  `widht 5`, and ring was expired. ring was deleted, and `restore` then brought aring back without it.
  Should the lines that can be read still count?
- **A late hard link can lose a component that a font uses.** During a sweep's check, I linked z to a
  name outside glyphs/, and added `component c` there. The expired c was deleted, against rule 1.
- **A glyph that's in use can't go back to an older drawing.** That's the open question in NOTES.md.

### What held up
- `restore` with odd names (`end`, `.`, `..`, `-a`, 200 bytes, one that looks hidden), odd times,
  misspelled and absolute paths, a newline in the path, and the same path twice.
- 40 callers restoring one name at once, 400 restores that raced a designer's save, 60 kills timed
  around a restore, and restores in the middle of a sweep that was deleting 20,000.
- A watch overflow after a restore, a store reached through a link, a second daemon, a moved store,
  and font folders that were renamed, unhidden, removed in bulk or had names that aren't UTF-8.
- A cycle of 100,000 components, which came back in 20 s, and 3,000 drawings of one name.

I didn't try a power failure, a full or failing disk, setting the date, or another user's files.

## 2027-01-06, a second look at the same code
I read the code, and ran the built program where the review above didn't. Its defaults apply here
too. I didn't try its four bugs again, and the numbers go on from them.

### Bugs, worst first
**5. A drawing loses its component for good, if a sweep plans while an editor is saving it.**
- Input: aring is live and unused, and has `component ring`. ring is expired, and `why ring` says
  that it `stays until the unused drawings that refer to it can go too`. At 2.8 s, rename
  glyphs/aring.glyph to aring.glyph~. At 3.3 s, write the new aring.glyph, with the same component.
- Right answer: ring is kept, and comes back now that aring is a draft. NOTES.md says that an unused
  drawing's components stay until it can be deleted too, and allows an editor a second to save. Both
  versions of aring are whole and readable. ring survives a save in place at the same times, or none.
- What it did: it deleted ring. `why ring` then said `there's no drawing of ring, but it's wanted`.
- The same happens if aring was quarantined a minute ago, and is saved that way where it is.

**6. While font folders keep arriving, a daemon that has just started rescues nothing for minutes.**
- Input: 100,000 live drawings, 2,000 fonts of 2,000 glyphs each, and b.font, which has c. c is in
  quarantine. Serve with `--interval 1h`. From the start, make a folder in fonts/ every half second,
  with a two-line manifest in it, as a slow copy of an archive would.
- Right answer: c is back in seconds (rule 4, and "nobody will stop working" in SPEC.md). It takes
  4 s if the same manifests are put straight into fonts/, or if there are none.
- What it did: after 6 minutes, and 360 s of processor time, c was still in quarantine. `status` took
  7 s to say `suspended: the store is being rescanned`, and `keep c` took 13 s to be refused. c came
  back 10 s after I stopped making folders.

**7. A command that's given a snapshot changes the working store.**
- Input: c is in quarantine, and k is live. Serve with `--interval 1h`, and keep k. Take a snapshot as
  README.md describes, by `cp -al store snap`. Then run
  `restore snap quarantine/c.glyph.1000000000123` and `release snap k`.
- Right answer: both fail and change nothing, since no daemon serves snap. By rule 12, `restored`
  means that the drawing that I named is the live one.
- What it did: it answered `restored glyphs/c.glyph` and `released k`, and exited with 0. snap has
  no live c, and still keeps k. In store, which I didn't name, c was restored and k lost its
  protection. And `serve snap` fails with `the address is already in use`.

**8. After a crash, the history says that drawings were deleted when they're live.**
- Input: g0 to g2999 are expired. Kill the daemon with SIGKILL once about 50 have gone, as staff might
  on seeing a mistake. Move the rest by hand to glyphs/NAME.glyph, and serve with `--interval 1h`.
- Right answer: the history says that each of those in the interrupted batch is at glyphs/NAME.glyph.
  By rule 6, the next run says where each one ended up.
- What it did: it wrote lines like `recovered the interrupted delete of g105: it was deleted` for 142
  drawings that were in glyphs/. They can't be told from the lines for those that really went.

**9. `status` reports a suspension that's over, and leaves out a hold.**
- Input: a.font also has x, whose drawing has the line `widht 5`. c is expired. Serve with
  `--interval 1h --hold-over 0`. Save a.font without x, and ask 3 s later.
- Right answer: `held: 1 waiting for approval`, and no suspension, as `preview` said at that time.
  NOTES.md says that a flawed drawing suspends sweeping only if a font or a draft leads to it.
- What it did: `suspended: glyphs/x.glyph is half written or has a mistake, at line 1`, with no line
  about the hold.

### For the owner to decide
I saw each of these. The last three follow from rules that README.md or NOTES.md gives.
- **Quarantine can be more public than glyphs/.** With glyphs/ at mode 770, in a store at 755, the
  daemon made quarantine/ at 755 and moved a 644 drawing there. By those modes anyone can now read it,
  and the designers' group can't move it back. Should quarantine/ take the mode and group of glyphs/?
- **A Mac's `._z.glyph` stops all sweeping.** A Mac leaves such a file beside one that it saves to a
  share. It counts as a flawed draft named `._z`, though such names are ignored in fonts/.
- **A font whose name begins with a dot protects nothing.** `fonts/.SF Text.font` had c, which was
  expired. c was deleted, and `status` gave no warning.
- **A save that takes over a second can cost a glyph its older drawings.** With a second font in the
  store, I moved a.font aside from 1.7 s to 3.5 s. z was quarantined and came back, but an expired
  older z, which stays while the name is wanted, was deleted.
- **Replacing the whole glyphs/ folder gives no draft age.** An old drawing that came with the new
  folder was in quarantine 4 s later.

### What held up
- 336 bursts of making, moving, exchanging, hiding and removing font folders, many while the daemon
  was paused, and 16 behind more events than the watch queue holds. A save in each folder was seen.
- 132 single failures of a rename, sync, removal or listing, injected by `strace` as a failing or a
  full disk. No wanted or unexpired drawing was lost. It also recovered when a watch couldn't be added.
- Renaming the store's parent, removing or redirecting a link to the store, replacing .sweeper/, a
  path of over 150 bytes, and fonts/, glyphs/ or quarantine/ as a symbolic link.
- Lengths of time up to 99999999h, and extreme file dates and quarantine times.
- Moving in 50,000 old drawings at once, and `simulate` four times on one store with no grace or
  draft age, with up to 1,000 designers.

I didn't try a power failure, a disk that stays full, setting the date, or running as another user.
