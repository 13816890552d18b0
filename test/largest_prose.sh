#!/bin/sh
# 1,000 lines of prose. A tenth keep their own words, so the catalog is searched twice, with those
# and without. It has no blanks, so no words go in place.
set -eu
. "$(dirname "$0")/helpers.sh"

awk_with_draw 'function line(  text) { while (length(text) < 56) text = text words[draw(1 + draw(3000))]; return text }
BEGIN {
  for (n = 0; n < 3000; n++) {
    for (left = 2 + draw(6); left > 0; left--) words[n] = words[n] substr("aeioulnrstdcmp", 1 + draw(14), 1)
    words[n] = words[n] " "
  }
  print "memory 65535" > "prose.tasm"
  for (n = 0; n < 1000; n++) {
    before = line(); after = n % 10 ? line() : before
    print "text \"" before "\" show" > "prose.tasm"
    printf "msgctxt \"%04x\" msgid \"%s\" msgstr \"%s\"\n", 5 * n + 4, before, after > "prose.po"
    print after > "expected"
  }
  print "halt" > "prose.tasm"
}'
"$PROGRAM" assemble prose.tasm -o prose.tale
timeout 2 "$PROGRAM" translate prose.tale prose.po -o prose-es.tale
"$PROGRAM" run prose-es.tale | cmp - expected
