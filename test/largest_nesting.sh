#!/bin/sh
# One line of 7,000 fragments, each of which fills the next.
set -eu
. "$(dirname "$0")/helpers.sh"

awk 'BEGIN {
  print "memory 65535 text \"a\" store 0"
  for (n = 1; n < 7000; n++) print "load 0 text \"a\" join store 0"
  print "load 0 show halt"
}' > nested.tasm
"$PROGRAM" assemble nested.tasm -o nested.tale
"$PROGRAM" list nested.tale | fill_in 's/a/be/' > nested.po
"$PROGRAM" translate nested.tale nested.po -o nested-es.tale
"$PROGRAM" run nested-es.tale > shown
awk 'BEGIN { for (n = 0; n < 7000; n++) printf "be"; print "" }' | cmp - shown
