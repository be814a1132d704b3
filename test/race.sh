#!/bin/sh
# Simulated designers race the real daemon, which deletes as soon as it can.
set -eu
. "$(dirname "$0")/common"

start_daemon 0s
wait_for status_has 'no fonts'
"$PROGRAM" simulate store --designers 4 --duration 10s
wait_for grep -q deleted store/.sweeper/history
stop_daemon
