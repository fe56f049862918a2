#!/bin/sh
# Checks what a program that forbids panics needs of the package. slow/releases.sh tries real ones.
set -e

# Without this line, an importer is warned about the guards in the code that it inlines.
grep -qx 'must not panic' tagtable.stet

# An importer's release can't rule out a panic by any claim that rests on a `proved require`.
if grep -n 'proved require' ./*.stet proofs/*.stet; then exit 1; fi

# slow/releases.sh only shows that the calls which a program makes can be released.
for call in $(sed -n 's/^pub .*fn TagTable\.\([a-z_]*\).*/\1/p' tagtable.stet); do
  if [ "$call" != new ] && ! grep -q "\.$call(" checks/no_panic/every_call.stet; then
    echo "checks/no_panic/every_call.stet doesn't call $call"
    exit 1
  fi
done
