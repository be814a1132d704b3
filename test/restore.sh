#!/bin/sh
# Restores the older of a name's two drawings from among 40,000, and its chain of components.
set -eu
. "$(dirname "$0")/common"

mkdir store/quarantine
awk 'BEGIN {
  for (i = 0; i < 40000; i++) {
    file = "store/quarantine/g" i ".glyph.5"
    print (i > 0 ? "component g" int(i / 2) "\n" : "") "end" > file
    close(file)
  }
}'
name=$(printf '%0200d' 0)  # The longest that a name can be.
older=quarantine/$name.glyph.5 newer=quarantine/$name.glyph.6
printf 'component g1023\nend\n' > "store/$older"
printf 'width 500\nend\n' > "store/$newer"
printf 'end\n' > store/fonts/sans.font
find store -type f -exec touch -d '1 year ago' {} +
before=$(stat -c '%i %s %y' "store/$older")

start_daemon 1h 200ms 1h 0
wait_for grep -qx 'held: 40002 waiting for approval' log
test "$("$PROGRAM" restore store "$older")" = "restored glyphs/$name.glyph"
test "$(stat -c '%i %s %y' "store/glyphs/$name.glyph")" = "$before"
grep -qF "restored $older " store/.sweeper/history

code=0
answer=$("$PROGRAM" restore store "$newer") || code=$?
test "$code $answer" = "1 error: glyphs/$name.glyph is in the way"

# It's a draft, so a sweep leaves it and the 11 that it uses.
wait_for grep -qx 'held: 39989 waiting for approval' log
has_files glyphs 12
test -e "store/$newer"
expect_work_under 2000 "$PROGRAM" restore store quarantine/g39999.glyph.5
stop_daemon
