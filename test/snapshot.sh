#!/bin/sh
# A snapshot links every file of a large store, and the daemon stays mostly idle and quick to act.
set -eu
. "$(dirname "$0")/common"

# Of 100,000 drawings, 60,000 are in use, and each of 100 fonts has 10,000 of those.
awk 'BEGIN {
  for (i = 0; i < 100000; i++) {
    file = "store/glyphs/g" i ".glyph"
    print "component g" int(i / 2) "\nend" > file
    close(file)
  }
  for (font = 0; font < 100; font++) {
    file = "store/fonts/f" font ".font"
    for (i = 0; i < 10000; i++) print "glyph g" (font * 10000 + i) % 60000 > file
    print "end" > file
    close(file)
  }
}'
mkdir store/quarantine
printf 'end\n' > store/quarantine/q.glyph.5
cp -al store snapshot

start_daemon 1h 1h
wait_for status_has 'suspended: and 60080 more'

# The first retry reads each font once more, and the answer comes after that.
sleep 3
status_has suspended

rescue_q() {
  printf 'glyph q\nend\n' > snapshot/fonts/f0.font
  wait_for test -e store/glyphs/q.glyph
}

expect_work_under 100 sleep 5
expect_work_under 1000 "$PROGRAM" status store
expect_work_under 1000 "$PROGRAM" preview store
expect_work_under 1000 rescue_q
stop_daemon
