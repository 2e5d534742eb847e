#!/bin/sh
# Accepts 600,000 findings in a manual of about 12 MB, and then follows the README's routine. Also
# tries file names that the tests' simulated disk doesn't have.
set -eu

# Runs the program, and checks its exit code and its summary. The report goes to the file out.
expect_run() {
  expected_code=$1
  summary=$2
  shift 2
  code=0
  "$PROGRAM" -g glossary.txt "$@" > out 2> err || code=$?
  if [ "$code" != "$expected_code" ] || [ "$(cat err)" != "terms: $summary" ]; then
    echo "$*: expected $expected_code and '$summary', but got $code and '$(cat err)'"
    exit 1
  fi
}

echo 'ban: whitelist -> allowlist' > glossary.txt
mkdir manual
awk 'BEGIN {
  for (file = 0; file < 100; file++) {
    name = sprintf("manual/%03d.md", file)
    for (line = 0; line < 1500; line++) {
      term = "p" file "x" line
      print "The whitelist has " term "-box and " term "box, and then the next whitelist." > name
    }
    close(name)
  }
}'

expect_run 0 '600000 accepted, 0 no longer found' -b manual/accepted.txt --accept manual
test ! -s out
test "$(wc -l < manual/accepted.txt)" -eq 300100
test "$(ls -A manual | wc -l)" -eq 101

echo 'A whitelist.' >> manual/000.md
rm manual/099.md
expect_run 1 '591000 accepted, 6000 no longer found' -b manual/accepted.txt manual
test "$(grep -c '^ *manual/000.md:.*: whitelist (3000 of 3001 accepted)$' out)" -eq 3001
test "$(wc -l < out)" -eq 3003

expect_run 1 '591000 accepted, 0 no longer found' -b manual/accepted.txt --prune manual
test "$(wc -l < manual/accepted.txt)" -eq 297099

mkdir odd
for name in 'a\377' 'a\376' 'b\n' 'c\r' ' d "e" '; do
  echo 'A whitelist.' > "odd/$(printf "$name.md")"
done

expect_run 0 '5 accepted, 0 no longer found' -b base --accept odd
expect_run 0 '5 accepted, 0 no longer found' -b base ./odd
