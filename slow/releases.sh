#!/bin/sh
# Releases programs that say `must not panic`, from a separate project, and runs them. It takes a
# few minutes, since a release proves again the claims that rule out the package's panics.
set -e

programs="one_tag desk any_bytes any_capacity every_call"
test/importer.sh $programs
cd tmp/importer

# Standard input is what the file should hold.
expect() { diff - "$1"; }

for name in example1 example2 $programs; do
  stet release $name.stet -o out/$name
done

out/one_tag > said.txt
echo "runner 2" | expect said.txt

out/example1 > said.txt
printf '%s\n' "check bib 102" "runner 101" "a stray" "runner 102" | expect said.txt

out/example2 > said.txt
printf '%s\n' "e2800001 is runner 101" "e2800002 is runner 102" | expect said.txt

out/desk > desk.txt
head -n 7 desk.txt > said.txt
printf '%s\n' "replaced 102" "removed 101" "found 102" "pack none 103" "row 25 102" "row 30 103" \
  "size 2 of 786440" | expect said.txt

tail -n +8 desk.txt > save.bin
out/any_bytes < save.bin > said.txt
head -c $(($(wc -c < save.bin) - 1)) save.bin | out/any_bytes >> said.txt
out/any_bytes < /dev/null >> said.txt
printf '%s\n' "runner 102" "the saved table is damaged" "these bytes aren't a saved table" \
  | expect said.txt

for capacity in 50000 -1 281474976710657; do
  out/any_capacity $capacity || echo "exit $?"
done > said.txt
printf '%s\n' "55560 slots" "exit 1" "exit 1" | expect said.txt

echo 1 2 5 | out/every_call > said.txt
printf '%s\n' "spare tag 0000000000000002 is in use by runner 2" "6 tags in 10 slots" \
  "3 backed up, 2 strays" | expect said.txt

# The program on standard input isn't released, for want of this condition.
expect_refusal() {
  cat > unchecked.stet
  if stet release unchecked.stet -o out/unchecked > said.txt 2>&1; then exit 1; fi
  grep -q "^unchecked.stet.*error: .*$1" said.txt
}

sed '/if capacity < 0/d; s/, max_capacity//' any_capacity.stet | expect_refusal 'capacity <= 1 << 48'
sed 's/filled(pack.size/filled(3/' every_call.stet | expect_refusal 'get_pack'

echo "All were released, and gave the right answers."
