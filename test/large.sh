#!/bin/sh
# Sweeps a large store, kills the daemon in the middle of its moves, and brings everything back.
set -eu
. "$(dirname "$0")/common"
count=${GLYPH_COUNT:-20000}

# Each glyph is a component of the one before it, so the chain is as long as the store is large.
awk -v count="$count" 'BEGIN {
  for (i = 1; i <= count; i++) {
    file = "store/glyphs/g" i ".glyph"
    print "width " i > file
    if (i < count) print "component g" i + 1 > file
    print "end" > file
    close(file)
  }
}'
checksum() { find store/glyphs -type f | sort | xargs cat | cksum; }
before=$(checksum)
printf 'end\n' > store/fonts/sans.font

# Kills the daemon while a batch is pending.
kill_mid_move() {
  wait_for test -e store/.sweeper/pending
  kill -STOP $daemon
  wait_for grep -q 'T (stopped)' /proc/$daemon/status
  if [ ! -e store/.sweeper/pending ]; then
    kill -CONT $daemon
    kill_mid_move
    return
  fi
  kill -KILL $daemon
  wait $daemon || true
}

start_daemon 1h
kill_mid_move
start_daemon 1h
wait_for has_files quarantine "$count"
wait_for test ! -e store/.sweeper/pending
grep -q 'recovered the interrupted quarantine' store/.sweeper/history
test "$(grep -o 'quarantine/g.*' store/.sweeper/history | sort -u | wc -l)" = "$count"

printf 'glyph g1\nend\n' > store/fonts/sans.font
kill_mid_move
start_daemon 0s
wait_for has_files glyphs "$count"
grep -q 'recovered the interrupted rescue' store/.sweeper/history
test "$(checksum)" = "$before"
explains_whole_chain() { test "$("$PROGRAM" why store "g$count" | wc -l)" = $((count + 1)); }
wait_for explains_whole_chain

printf 'glyph g%s\nend\n' "$count" > store/fonts/sans.font
wait_for has_files glyphs 1
wait_for has_files quarantine 0
stop_daemon
