#!/bin/sh
# Checks that a lookup reads no more than two buckets, by watching the table's memory from C.
set -e

if [ "$(uname)" != Linux ] || ! command -v cc > /dev/null; then
  echo "It needs Linux and a C compiler." > "$SKIP_FILE"
  exit 0
fi

stet build checks/watched.stet --lib c -o tmp/watched
cc -O2 -iquote tmp/watched checks/watcher.c tmp/watched/watched_rt.c tmp/watched/libwatched.a \
  -pthread -o tmp/watcher
timeout 120 tmp/watcher
