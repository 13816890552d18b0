#!/bin/sh
# 13,000 messages in 19 wordings, with a general entry for each after the catalog that's listed.
# They only fit if each wording is stored once. Written out, they give the same file.
set -eu
. "$(dirname "$0")/helpers.sh"

awk 'BEGIN {
  print "memory 65535"
  for (n = 0; n < 13000; n++) {
    print "text \"Door " n % 19 " is shut.\" show"
    print "La puerta " n % 19 " no se abre." > "expected"
  }
  print "halt"
  for (n = 0; n < 19; n++) {
    print "msgid \"Door " n " is shut.\" msgstr \"La puerta " n " no se abre.\"" > "general.po"
  }
}' > doors.tasm
"$PROGRAM" assemble doors.tasm -o doors.tale
"$PROGRAM" list doors.tale > listed.po
cat listed.po general.po > doors.po
timeout 2 "$PROGRAM" translate doors.tale doors.po -o doors-es.tale
"$PROGRAM" run doors-es.tale | cmp - expected
fill_in 's/Door/La puerta/;s/is shut/no se abre/' < listed.po > doors.po
"$PROGRAM" translate doors.tale doors.po -o again.tale
cmp doors-es.tale again.tale
