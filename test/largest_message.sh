#!/bin/sh
# One message of 13,000 scraps.
set -eu
. "$(dirname "$0")/helpers.sh"

awk 'BEGIN {
  print "memory 65535 text \"a\""
  for (n = 1; n < 13000; n++) print "text \"a\" join"
  print "show halt"
}' > long.tasm
"$PROGRAM" assemble long.tasm -o long.tale
"$PROGRAM" list long.tale | fill_in 's/a/be/g' > long.po
"$PROGRAM" translate long.tale long.po -o long-es.tale
"$PROGRAM" run long-es.tale > shown
awk 'BEGIN { for (n = 0; n < 13000; n++) printf "be"; print "" }' | cmp - shown
