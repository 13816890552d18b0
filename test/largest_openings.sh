#!/bin/sh
# 1,400 openings that a branch finishes, and as many messages that show a value from the stack. They
# only fit with their words in place.
set -eu
. "$(dirname "$0")/helpers.sh"

awk_with_draw 'BEGIN {
  split("Abres Cierras Miras Rompes Empujas", verbs)
  split("la puerta.,el cofre.,la caja.,el cajón.,la ventana.", nouns, ",")
  print "memory 65535 number 7" > "shared.tasm"
  for (n = 0; n < 1400; n++) {
    verb = 1 + draw(5); one = 1 + draw(5); other = 1 + (one + draw(4)) % 5
    printf "text \"Do%d \" number %d jump_unless a%d text \"it%d.\" join show ", verb, n % 2, n, one > "shared.tasm"
    printf "jump b%d a%d: text \"it%d.\" join show b%d:\n", n, n, other, n > "shared.tasm"
    print "dup text \" coins, \" join load 1 join text \" gems and \" join load 2 join text \" keys.\" join show" > "shared.tasm"
    print verbs[verb] " " nouns[n % 2 ? one : other] "\n7 monedas, 0 gemas y 0 llaves." > "expected"
  }
  print "halt" > "shared.tasm"
  for (verb = 1; verb <= 5; verb++) for (one = 1; one <= 5; one++) {
    printf "msgid \"Do%d it%d.\" msgstr \"%s %s\"\n", verb, one, verbs[verb], nouns[one]
  }
  print "msgid \"{1} coins, {2} gems and {3} keys.\" msgstr \"{1} monedas, {2} gemas y {3} llaves.\""
}' > shared.po
"$PROGRAM" assemble shared.tasm -o shared.tale
timeout 2 "$PROGRAM" translate shared.tale shared.po -o shared-es.tale
"$PROGRAM" run shared-es.tale | cmp - expected
