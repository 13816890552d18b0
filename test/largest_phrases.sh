#!/bin/sh
# 3,200 messages of three phrases from a stock of 300, with a blank. They fill the memory, so the
# catalog only fits if its phrases are found. It has two seconds, and has to give the same file twice.
set -eu
. "$(dirname "$0")/helpers.sh"

awk_with_draw 'BEGIN {
  split("la el de puerta llave vieja oscura bajo junto mesa puente torre", words)
  for (n = 0; n < 300; n++) {
    size = 6 + draw(28)
    while (length(stock[n]) < size) stock[n] = stock[n] words[1 + draw(12)] " "
  }
  print "memory 65535" > "phrases.tasm"
  for (n = 0; n < 3200; n++) {
    a = stock[draw(300)]; b = stock[draw(300)]; c = stock[draw(300)]
    printf "text \"%s\" text \"%s\" join load 0 join text \"%s\" join show\n", toupper(a), toupper(b), toupper(c) > "phrases.tasm"
    printf "msgctxt \"%04x\" msgid \"%s\" ", 18 * n + 17, toupper(a b "{1}" c) > "phrases.po"
    printf "msgstr \"%s\"\n", c "{1}" b a > "phrases.po"
    print c "0" b a > "expected"
  }
  print "halt" > "phrases.tasm"
}'
"$PROGRAM" assemble phrases.tasm -o phrases.tale
timeout 2 "$PROGRAM" translate phrases.tale phrases.po -o phrases-es.tale
"$PROGRAM" translate phrases.tale phrases.po -o again.tale
cmp phrases-es.tale again.tale
"$PROGRAM" run phrases-es.tale | cmp - expected
