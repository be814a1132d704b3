#!/bin/sh
# A manifest of the largest size is read to its end, and a larger one suspends sweeping.
set -eu
. "$(dirname "$0")/common"

for name in last unused; do printf 'end\n' > store/glyphs/$name.glyph; done
{
  yes "# $(printf '%01000d' 0)" | head -c $((64 * 1024 * 1024 - 16))
  printf '\nglyph last\nend\n'
} > store/fonts/large.font

start_daemon 0s
wait_for grep -qs 'deleted quarantine/unused.glyph' store/.sweeper/history
test -e store/glyphs/last.glyph

echo >> store/fonts/large.font
wait_for status_has "suspended: fonts/large.font can't be read"
test -e store/glyphs/last.glyph
stop_daemon
