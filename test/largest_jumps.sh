#!/bin/sh
# 1,600 messages, with a jump around each. Their blanks count up, which shows the order in which
# they were calculated. Unless the new phrase is shared, the translations need 100 KB of text.
set -eu
. "$(dirname "$0")/helpers.sh"

awk 'BEGIN {
  print "memory 65535"
  for (n = 1; n <= 1600; n++) {
    print "number " (n % 3) " jump_unless after" n
    print "text \"" n "\" text \": box \" join call next 0 join text \" of \" join call next 0 join show"
    print "after" n ":"
  }
  print "halt  next: load 0 number 1 add dup store 0 ret"
}' > many.tasm
"$PROGRAM" assemble many.tasm -o many.tale
"$PROGRAM" list many.tale |
  fill_in 's/: box {1} of {2}/: de los {2} cajones que quedan en el almacén del puerto, el {1}/' > many.po
"$PROGRAM" translate many.tale many.po -o many-es.tale
"$PROGRAM" run many-es.tale > shown
awk 'BEGIN {
  for (n = 1; n <= 1600; n++) if (n % 3) {
    count += 2
    print n ": de los " count " cajones que quedan en el almacén del puerto, el " count - 1
  }
}' | diff - shown

"$PROGRAM" dump many.tale > dumped.tasm
"$PROGRAM" assemble dumped.tasm -o again.tale
cmp many.tale again.tale
