#!/bin/sh
# 1,400 rooms, each with a noun in a variable, a plural that a branch chooses, and a line that a
# routine prints. Any noun may fill any room's line. It has two seconds to be listed, and two to be
# translated.
set -eu
. "$(dirname "$0")/helpers.sh"

awk 'BEGIN {
  print "memory 65535"
  for (n = 1; n <= 1400; n++) {
    print "text \"box " n "\" store 0 text \"You see the \" load 0 join"
    print "number " (n % 2) " jump_unless many" n " text \"\" jump counted" n
    print "many" n ": text \"es\" counted" n ": join text \" here.\" join call say 1 drop"
    print (n % 2 ? "Una" : "Varias") " de caja " n > "expected"
  }
  print "halt  say: dup show ret"
}' > rooms.tasm
"$PROGRAM" assemble rooms.tasm -o rooms.tale
timeout 2 "$PROGRAM" list rooms.tale > listed.po
test "$(grep -c '^#\. A fragment for .* and others$' listed.po)" = 1400
fill_in 's/""/"Una"/;s/"es"/"Varias"/;s/box/caja/;s/You see.*\./{2} de {1}/' < listed.po > rooms.po
timeout 2 "$PROGRAM" translate rooms.tale rooms.po -o rooms-es.tale
"$PROGRAM" run rooms-es.tale | cmp - expected
