# Helpers for the scripts beside this file, which test $PROGRAM in an empty folder.

# wait_for TEST...: waits up to two minutes for the test to pass.
wait_for() {
  deadline=$(($(date +%s) + 120))
  until "$@"; do
    if [ "$(date +%s)" -gt $deadline ]; then
      echo "still not true: $*"
      tail log
      exit 1
    fi
    sleep 0.02
  done
}

# start_daemon GRACE [INTERVAL [DRAFT_AGE [HOLD_OVER]]]
start_daemon() {
  "$PROGRAM" serve store --interval "${2:-200ms}" --grace "$1" --draft-age "${3:-0s}" \
    ${4:+--hold-over "$4"} 2>> log &
  daemon=$!
  trap 'kill -KILL $daemon 2> /dev/null || true' EXIT
}

stop_daemon() {
  kill -TERM $daemon
  wait $daemon
  trap - EXIT
}

is_quarantined() { ls store/quarantine 2> /dev/null | grep -q "^$1\.glyph\."; }
has_files() { test "$(ls -U "store/$1" 2> /dev/null | wc -l)" = "$2"; }
status_has() { "$PROGRAM" status store 2> /dev/null | grep -q "$1"; }

# expect_work_under MS COMMAND...: this goes by the daemon's own processor time, since other tests
# keep the machine busy.
work_ms() { awk -v hz="$(getconf CLK_TCK)" '{ print int(($14 + $15) * 1000 / hz) }' /proc/$daemon/stat; }
expect_work_under() {
  limit=$1 before=$(work_ms)
  shift
  "$@" > /dev/null
  used=$(($(work_ms) - before))
  echo "$used ms for $*"
  test $used -lt "$limit"
}

mkdir -p store/fonts store/glyphs
