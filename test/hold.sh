#!/bin/sh
# Of 100,000 drawings, 40,000 are held. Staff keep one and approve the rest, which are then deleted.
set -eu
. "$(dirname "$0")/common"

mkdir store/quarantine
awk 'BEGIN {
  for (i = 0; i < 100000; i++) {
    file = i < 60000 ? "store/glyphs/g" i ".glyph" : "store/quarantine/g" i ".glyph.5"
    print "component g" int(i / 2) "\nend" > file
    close(file)
    if (i < 60000) print "glyph g" i > "store/fonts/sans.font"
  }
  print "end" > "store/fonts/sans.font"
}'
reviewed_id() { "$PROGRAM" review store | sed -n "s/^$1 waiting, .* list //p"; }

start_daemon 1h 200ms 0s 100
wait_for grep -qx 'held: 40000 waiting for approval' log
expect_work_under 2000 "$PROGRAM" review store
stale=$(reviewed_id 40000)

"$PROGRAM" keep store g99999
wait_for status_has 'held: 39999 waiting'
code=0
"$PROGRAM" approve store "$stale" || code=$?
test $code = 1
has_files quarantine 39999

expect_work_under 2000 "$PROGRAM" approve store "$(reviewed_id 39999)"
kill -KILL $daemon
wait $daemon || true

start_daemon 1h 200ms 0s 100
wait_for has_files quarantine 0
has_files glyphs 60001
test "$("$PROGRAM" kept store)" = g99999
stop_daemon

# `status` stays quick while a flawed drawing is in use, and once it's dropped.
poll_status() { for _ in $(seq 50); do "$PROGRAM" status store; done; }
printf 'widht 5\nend\n' > store/glyphs/x.glyph
printf 'glyph x\nend\n' > store/fonts/serif.font
start_daemon 1h 1h
wait_for status_has 'suspended: glyphs/x.glyph'
expect_work_under 1000 poll_status
printf 'end\n' > store/fonts/serif.font
test "$("$PROGRAM" status store | head -n 1)" = 'fonts: 2'
expect_work_under 1000 poll_status
stop_daemon
