#!/bin/sh
# Checks a manual of about 12 MB in 100 files, and compares the exact counts.
set -eu

mkdir manual
awk 'BEGIN {
  for (file = 0; file < 100; file++) {
    name = sprintf("manual/%03d.md", file)
    for (line = 0; line < 1500; line++) {
      print "Sign-in opens page p" file "x" line ", and then your sign-in is checked against the list." > name
    }
    print "\nPlease sign\nin." > name
    close(name)
  }
}'

code=0
"$PROGRAM" manual > out || code=$?
test "$code" = 1

{
  echo 'Use "sign-in" (majority)'
  echo '300000  sign-in'
  echo '   100  sign in'
  for file in manual/*; do echo "          $file:1502:8: sign in"; done
} > expected
diff expected out
