#!/bin/sh
# Drawings with old dates are brought in by `mv` and `cp -p`, while a sweep deletes 10,000 others.
set -eu
. "$(dirname "$0")/common"

mkdir store/quarantine laptop
awk 'BEGIN {
  for (i = 0; i < 10000; i++) {
    file = "store/quarantine/u" i ".glyph.5"
    print "component ring\ncomponent tilde\nend" > file
    close(file)
  }
}'
for name in ring tilde; do printf 'end\n' > store/quarantine/$name.glyph.5; done
printf 'end\n' > store/fonts/a.font
printf 'component ring\nend\n' > laptop/aring.glyph
printf 'component tilde\nend\n' > laptop/ntilde.glyph
touch -t 202001010000 laptop/* store/quarantine/*

# The daemon is paused for the arrivals, so that its sweep can't end between them.
start_daemon 1h 200ms 1h
wait_for grep -qs deleted store/.sweeper/history
kill -STOP $daemon
mv laptop/aring.glyph store/glyphs
cp -p laptop/ntilde.glyph store/glyphs
kill -CONT $daemon
wait_for has_files quarantine 0
has_files glyphs 4
test "$(stat -c %Y store/glyphs/aring.glyph)" = "$(stat -c %Y laptop/ntilde.glyph)"
"$PROGRAM" why store tilde | grep -q 'ntilde is a draft'

# ring was only rescued, so it goes once nothing uses it.
chmod g+w store/glyphs/ring.glyph
rm store/glyphs/aring.glyph
wait_for is_quarantined ring
has_files glyphs 2
stop_daemon
