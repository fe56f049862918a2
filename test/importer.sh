#!/bin/sh
# Makes a separate project that imports the package, with README.md's examples and the programs in
# checks/no_panic/. The examples, and any other programs that are named, mustn't be warned about the
# package, whether or not they forbid panics.
set -e

# An importer's release can't rule out a panic by any claim that rests on a `proved require`.
if grep -n 'proved require' ./*.stet proofs/*.stet; then exit 1; fi

# slow/releases.sh only shows that the calls which a program makes can be released.
for call in $(sed -n 's/^pub .*fn TagTable\.\([a-z_]*\).*/\1/p' tagtable.stet); do
  if [ "$call" != new ] && ! grep -q "\.$call(" checks/no_panic/every_call.stet; then
    echo "checks/no_panic/every_call.stet doesn't call $call"
    exit 1
  fi
done

project=tmp/importer
rm -rf $project
mkdir -p $project
cp package.stet $project
for program in checks/no_panic/*.stet; do
  sed 's|^import tagtable|import race/tagtable|' "$program" > "$project/${program##*/}"
done

awk -v project=$project '
  /^```stet/ { file = project "/example" ++count ".stet"; print "must not panic\n" > file; next }
  /^```/ { file = "" }
  file { print > file }' README.md

cd $project
stet add ../.. race/tagtable
for name in example1 example2 "$@"; do
  program=$name.stet
  sed '/^must not panic$/d' "$program" > "lax_$program"
  for file in "$program" "lax_$program"; do
    stet check -v "$file" > check.txt 2>&1 || { cat check.txt; exit 1; }
    if grep 'warning:.*tagtable\|tagtable.*warning:' check.txt; then exit 1; fi
  done

  rm "lax_$program"
done
