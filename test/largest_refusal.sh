#!/bin/sh
# One general entry that comes to 26 MB of words, in all its places, is refused for want of memory.
set -eu

awk 'BEGIN { print "memory 65535"; for (n = 0; n < 13000; n++) print "text \"a\" show"; print "halt" }' > same.tasm
awk 'BEGIN { printf "msgid \"a\" msgstr \""; for (n = 0; n < 1000; n++) printf "be"; print "\"" }' > same.po
"$PROGRAM" assemble same.tasm -o same.tale
status=0
"$PROGRAM" translate same.tale same.po -o same-es.tale 2> refusal || status=$?
test "$status" = 1
grep -q 'more than the machine has$' refusal
test ! -e same-es.tale
