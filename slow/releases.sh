#!/bin/sh
# Releases README.md's examples and the programs in checks/no_panic/, under `must not panic` in a
# separate project, and runs them. It takes a few minutes, since an importer proves again the claims
# that rule out the package's panics.
set -e

programs="example1 example2 one_tag desk any_bytes any_capacity every_call"
project=tmp/importer
rm -rf $project
mkdir -p $project
cp package.stet checks/capacities.stet $project
for program in checks/no_panic/*.stet; do
  sed 's|^import tagtable|import race/tagtable|; s|^import \.\./|import ./|' "$program" \
    > "$project/${program##*/}"
done

awk -v project=$project '
  /^```stet/ { file = project "/example" ++count ".stet"; print "must not panic\n" > file; next }
  /^```/ { file = "" }
  file { print > file }' README.md

cd $project
stet add ../.. race/tagtable

# None is warned about the package, with the line or without it.
for name in $programs; do
  program=$name.stet
  sed '/^must not panic$/d' "$program" > "lax_$program"
  for file in "$program" "lax_$program"; do
    stet check -v "$file" > check.txt 2>&1 || { cat check.txt; exit 1; }
    if grep 'warning:.*tagtable\|tagtable.*warning:' check.txt; then exit 1; fi
  done

  rm "lax_$program"
done

# Standard input is what the file should hold.
expect() { diff - "$1"; }

for name in $programs; do
  stet release $name.stet -o out/$name
done

out/one_tag > said.txt
echo "runner 2" | expect said.txt

out/example1 > said.txt
printf '%s\n' "check bib 102" "runner 101" "a stray" "runner 102" | expect said.txt

out/example2 > said.txt
printf '%s\n' "e2800001 is runner 101" "e2800002 is runner 102" | expect said.txt

out/desk > desk.txt
head -n 7 desk.txt > said.txt
printf '%s\n' "replaced 102" "removed 101" "found 102" "pack none 103" "row 25 102" "row 30 103" \
  "size 2 of 786440" | expect said.txt

tail -n +8 desk.txt > save.bin
out/any_bytes < save.bin > said.txt
head -c $(($(wc -c < save.bin) - 1)) save.bin | out/any_bytes >> said.txt
out/any_bytes < /dev/null >> said.txt
printf '%s\n' "runner 102" "the saved table is damaged" "these bytes aren't a saved table" \
  | expect said.txt

for capacity in 50000 -1 281474976710657; do
  out/any_capacity $capacity || echo "exit $?"
done > said.txt
printf '%s\n' "55560 slots" "exit 1" "exit 1" | expect said.txt

echo 1 2 5 | out/every_call > said.txt
printf '%s\n' "spare tag 0000000000000002 is in use by runner 2" "6 tags in 10 slots" \
  "3 backed up, 2 strays" | expect said.txt

# The program on standard input isn't released, for want of this condition.
expect_refusal() {
  cat > unchecked.stet
  if stet release unchecked.stet -o out/unchecked > said.txt 2>&1; then exit 1; fi
  grep -q "^unchecked.stet.*error: .*$1" said.txt
}

sed '/if capacity < 0/d; s/, max_capacity//' any_capacity.stet \
  | expect_refusal 'capacity <= 1 << 48'
sed 's/filled(pack.size/filled(3/' every_call.stet | expect_refusal 'get_pack'

echo "All were released, and gave the right answers."
