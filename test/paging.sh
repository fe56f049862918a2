#!/bin/sh
# Checks that no call on a table has to wait for the system to supply its memory.
set -e

if [ ! -r /proc/self/stat ]; then
  echo "It counts page faults as only Linux can." > "$SKIP_FILE"
  exit 0
fi

stet build checks/paging.stet -o tmp/paging
tmp/paging
