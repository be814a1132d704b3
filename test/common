# Helpers for the scripts beside this file, which test $PROGRAM in an empty folder.

# wait_for TEST...: waits up to two minutes for the test to pass.
wait_for() {
  deadline=$(($(date +%s) + 120))
  until "$@"; do
    if [ "$(date +%s)" -gt $deadline ]; then
      echo "still not true: $*"
      tail log
      exit 1
    fi
    sleep 0.02
  done
}

# start_daemon GRACE [INTERVAL [DRAFT_AGE]]
start_daemon() {
  "$PROGRAM" serve store --interval "${2:-200ms}" --grace "$1" --draft-age "${3:-0s}" 2>> log &
  daemon=$!
  trap 'kill -KILL $daemon 2> /dev/null || true' EXIT
}

stop_daemon() {
  kill -TERM $daemon
  wait $daemon
  trap - EXIT
}

is_quarantined() { ls store/quarantine 2> /dev/null | grep -q "^$1\.glyph\."; }
has_files() { test "$(ls -U "store/$1" 2> /dev/null | wc -l)" = "$2"; }
status_has() { "$PROGRAM" status store 2> /dev/null | grep -q "$1"; }

mkdir -p store/fonts store/glyphs
