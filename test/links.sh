#!/bin/sh
# Linux doesn't tell a folder's watch of a write through another name, which the fake disk does.
set -eu
. "$(dirname "$0")/common"

mkdir store/quarantine
printf 'end\n' > store/quarantine/a.glyph.5
printf 'end\n' > store/fonts/sans.font
ln store/fonts/sans.font mine.font

# The save comes after the first sweep has read the font, and before it deletes.
start_daemon 1s
wait_for status_has 'sweep: checking'
printf 'glyph a\nend\n' > mine.font
wait_for has_files quarantine 0
test -e store/glyphs/a.glyph
status_has 'suspended: fonts/sans.font has another name'

rm mine.font
printf 'end\n' > store/glyphs/unused.glyph
wait_for grep -qs 'quarantined glyphs/unused.glyph' store/.sweeper/history
stop_daemon

# The same goes for a drawing that the font uses.
printf 'end\n' > store/quarantine/ring.glyph.5
printf 'end\n' > store/glyphs/u.glyph
ln store/glyphs/a.glyph mine.glyph
start_daemon 1h
wait_for status_has 'sweep: checking'
printf 'component ring\nend\n' > mine.glyph
wait_for test -e store/glyphs/ring.glyph
test -e store/glyphs/u.glyph
status_has 'suspended: glyphs/a.glyph has another name'

rm mine.glyph
wait_for is_quarantined u
stop_daemon
