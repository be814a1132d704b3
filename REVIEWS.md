# Reviews

## 2027-01-06, after `restore` was added
I read the code, and ran the built program. Unless a case says otherwise, a.font has only z, which
is live, every file's date is a year old, a drawing is just `end`, and the options are
`--interval 2s --grace 1h --draft-age 1h`. A drawing whose time begins 1000000000 is long expired.

### Bugs, worst first
**1. A sweep deletes unapproved drawings while more than `--hold-over` are waiting.**
- Input: quarantine has a.glyph.1000000000001, a.glyph.1000000000002, a.glyph.1000000000003, and an
  expired b and c. Serve with `--interval 10s --draft-age 10s --hold-over 2`. At 3 s, restore the
  first a. At 9 s, save b.font with no `end`, and at 16 s finish it. a stopped being a draft at 13 s.
- Right answer: four are waiting when the sweep plans, so it's held and deletes nothing. See
  "Reviewing large deletions" in README.md, and "A sweep counts the waiting drawings as `review`
  would at the moment that it plans" in NOTES.md.
- What it did: it deleted b and c for good, with no approval.
- It needs no suspension. With `--interval 5s --draft-age 3s` and the restore at 2.3 s, at 5.6 s
  `status` said `held: 4 waiting for approval`, `preview` said `0 to delete`, and `why b` said that
  b `is waiting for approval`. By 7 s, with nothing changed, b and c were deleted.

**2. A drawing that was saved seconds ago is deleted, if it isn't its name's last in quarantine.**
- Input: quarantine has a.glyph.1000000000123, and another a from a minute ago. Start the daemon, and
  at once save `width 7` and `end` into the expired one, where it is.
- Right answer: it's kept for the hour, since README.md gives `--draft-age` as how long "a drawing
  that has just been saved" is kept. Without the other a, the same save is kept, and is rescued.
- What it did: it deleted the file 3 s after the save, and the new work was lost.

**3. Taking a restored drawing away brings back one that nobody asked for, which blocks `restore`.**
- Input: the three drawings of a from bug 1, with `--interval 1h`. Restore the first. It's the wrong
  one, so remove glyphs/a.glyph, or move it out of glyphs/. 2 s later, restore the second.
- Right answer: `restored glyphs/a.glyph`, with the third still in quarantine. No font, keep or
  draft wants a, and the ticket says that the name's other drawings stay there. The open question in
  NOTES.md is only about a glyph that's in use.
- What it did: it rescued the third, and answered `error: glyphs/a.glyph is in the way`, while
  `why a` said `no font or draft is known to use a`. Asking in the first second is refused too. A
  designer who then removes what's in the way loses the name's last drawing.

**4. A link or a folder in quarantine is moved into glyphs/, and stops all sweeping.** The author of
`restore` noticed this too.
- Input: quarantine has a symbolic link s.glyph.1000000000123 and a folder d.glyph.1000000000123,
  both made just now. u is live and unused.
- Right answer: both stay where they are, and u is quarantined. Nothing refers to either, NOTES.md
  says that those kinds are never swept, and `restore` is meant to refuse to move them.
- What it did: it logged `rescued s` and `rescued d`. `status` then said
  `suspended: glyphs/s.glyph isn't a regular file`, and the same of d, and u stayed live.

### Known gaps, for the owner to decide
README.md or NOTES.md names each of these. I saw each happen, and each could hurt a user.
- **A restart ends a restore's draft age.** I restored aring, killed the daemon and started it
  again. Its component ring never came back, and aring was in quarantine again 3 s after `restored`.
  Nothing was deleted, but the ticket says that a crash doesn't undo a restore. Removing quarantine/
  has the daemon start over, and it then quarantined a restored drawing too. An old drawing that's
  brought in while the daemon is stopped goes the same way. Should arrivals be saved?
- **One typo costs a drawing its components.** A recently quarantined aring had `component ring` and
  `widht 5`, and ring was expired. ring was deleted, and `restore` then brought aring back without it.
  Should the lines that can be read still count?
- **A late hard link can lose a component that a font uses.** During a sweep's check, I linked z to a
  name outside glyphs/, and added `component c` there. The expired c was deleted, against rule 1.
- **A glyph that's in use can't go back to an older drawing.** That's the open question in NOTES.md.

### What held up
- `restore` with odd names (`end`, `.`, `..`, `-a`, 200 bytes, one that looks hidden), odd times,
  misspelled and absolute paths, a newline in the path, and the same path twice.
- 40 callers restoring one name at once, 400 restores that raced a designer's save, 60 kills timed
  around a restore, and restores in the middle of a sweep that was deleting 20,000.
- A watch overflow after a restore, a store reached through a link, a second daemon, a moved store,
  and font folders that were renamed, unhidden, removed in bulk or had names that aren't UTF-8.
- A cycle of 100,000 components, which came back in 20 s, and 3,000 drawings of one name.

I didn't try a power failure, a full or failing disk, setting the date, or another user's files.
