#!/bin/sh
# Tests the built program, $PROGRAM, with real files and signals. It runs in an empty folder.
set -eu

# wait_for TEST...: waits up to a minute for the test to pass.
wait_for() {
  for _ in $(seq 600); do
    if "$@"; then return; fi
    sleep 0.1
  done
  echo "still not true: $*"
  cat log
  exit 1
}

is_quarantined() { ls store/quarantine 2> /dev/null | grep -q "^$1\.glyph\."; }

mkdir -p store/fonts store/glyphs
printf 'glyph e\nend\n' > store/fonts/sans.font
for name in e acute; do printf 'width 500\nend\n' > store/glyphs/$name.glyph; done
printf 'component e\ncomponent acute\nend\n' > store/glyphs/eacute.glyph

"$PROGRAM" serve store --interval 200ms --draft-age 0s 2> log &
daemon=$!
trap 'kill -KILL $daemon 2> /dev/null || true' EXIT
wait_for is_quarantined eacute
wait_for is_quarantined acute
test -e store/glyphs/e.glyph
test "$(cut -d ' ' -f 19 /proc/$daemon/stat)" = 19  # This field is the niceness.

printf 'glyph eacute\nend\n' > store/fonts/sans.font
wait_for test -e store/glyphs/eacute.glyph
wait_for test -e store/glyphs/acute.glyph

kill -TERM $daemon
wait $daemon
trap - EXIT
