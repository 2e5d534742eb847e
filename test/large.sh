#!/bin/sh
# Runs the built program on three large inputs, and compares each whole report.
set -eu

# A manual of about 12 MB, in 100 files.
mkdir manual
awk 'BEGIN {
  for (file = 0; file < 100; file++) {
    name = sprintf("manual/%03d.md", file)
    for (line = 0; line < 1500; line++) {
      print "Sign-in opens page p" file "x" line ", and then your sign-in is checked against the list." > name
    }
    print "\nPlease sign\nin." > name
    close(name)
  }
}'

code=0
"$PROGRAM" manual > out || code=$?
test "$code" = 1

{
  echo 'Use "sign-in" (majority)'
  echo '300000  sign-in'
  echo '   100  sign in'
  for file in manual/*; do echo "          $file:1502:8: sign in"; done
} > expected
diff expected out

# With 10 MB more, each row has two spellings that differ only in capitals.
awk 'BEGIN {
  for (line = 0; line < 200000; line++) print "Use the Sign-In, and the Sign-In, or else Sign In."
}' > manual/capitals.md

code=0
"$PROGRAM" --ignore-case manual > out || code=$?
test "$code" = 1

{
  echo 'Use "Sign-In" (majority)'
  echo '700000  Sign-In'
  echo '200100  Sign In'
  for file in manual/0*; do echo "          $file:1502:8: sign in"; done
  seq 200000 | sed 's|.*|          manual/capitals.md:&:43: Sign In|'
} > expected
diff expected out

# One paragraph of 6 MB, with a long form before each of its comments, and a fence's marks in each.
echo 'ban: master' > rules
awk 'BEGIN {
  for (line = 0; line < 150000; line++) print "Use the master node (MN). <!--\n```\n-->"
  print "Use the main node (MN)."
}' > comments.md

code=0
"$PROGRAM" -g rules comments.md > out || code=$?
test "$code" = 1

{
  echo 'Banned by the glossary'
  echo '150000  master'
  seq 1 3 450000 | sed 's|.*|          comments.md:&:9: master|'
  echo
  echo 'MN is spelled out inconsistently. Use "main node" (glossary)'
  echo '     1  main node'
  echo '150000  master node'
  seq 1 3 450000 | sed 's|.*|          comments.md:&:9: master node|'
} > expected
diff expected out
