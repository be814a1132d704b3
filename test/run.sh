#!/bin/sh
# Follows a few glyphs through the real daemon, with the kernel's own watches, renames and sockets.
set -eu
. "$(dirname "$0")/common"

printf 'glyph e\nend\n' > store/fonts/sans.font
for name in e acute; do printf 'width 500\nend\n' > store/glyphs/$name.glyph; done
printf 'component e\ncomponent acute\nend\n' > store/glyphs/eacute.glyph

start_daemon 1h
wait_for is_quarantined eacute
wait_for is_quarantined acute
test -e store/glyphs/e.glyph
test "$(cut -d ' ' -f 19 /proc/$daemon/stat)" = 19  # This field is the niceness.

printf 'glyph eacute\nend\n' > store/fonts/sans.font
wait_for test -e store/glyphs/eacute.glyph
wait_for test -e store/glyphs/acute.glyph
"$PROGRAM" why store acute | grep -q 'eacute has the component acute'

# A manifest that's open suspends sweeping, even while it looks whole.
exec 3> store/fonts/serif.font
printf 'end\n' >&3
printf 'end\n' > store/glyphs/unused.glyph
wait_for status_has 'suspended: fonts/serif.font is open for writing'
sleep 3
test -e store/glyphs/unused.glyph
exec 3>&-
wait_for is_quarantined unused

# The watch's queue overflows while the daemon is stopped, so it never hears of the new font.
kill -STOP $daemon
for _ in $(seq "$(cat /proc/sys/fs/inotify/max_queued_events)"); do
  : > store/glyphs/noise1
  : > store/glyphs/noise2
done
printf 'glyph unused\nend\n' > store/fonts/unheard.font
kill -CONT $daemon
wait_for test -e store/glyphs/unused.glyph
grep -q 'changes may have been missed' log
stop_daemon

rm store/fonts/unheard.font
start_daemon 1s
wait_for grep -q 'deleted quarantine/unused.glyph' store/.sweeper/history
has_files quarantine 0
test -e store/glyphs/acute.glyph
stop_daemon
