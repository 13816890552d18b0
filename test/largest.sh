#!/bin/sh
# Takes programs that nearly fill the largest memory through each command of the built tool.
set -eu

# Fills in each entry of the catalog on standard input, by a sed substitution on its msgid.
fill_in() {
  sed -e '/^msgstr ""$/d' -e "/^msgid \"[^\"]/{p;s/^msgid/msgstr/;$1;}"
}

# 1,600 messages, with a jump around each. Their blanks count up, which shows the order in which
# they were calculated. Unless the new phrase is shared, the translations need 100 KB of text.
awk 'BEGIN {
  print "memory 65535"
  for (n = 1; n <= 1600; n++) {
    print "number " (n % 3) " jump_unless after" n
    print "text \"" n "\" text \": box \" join call next 0 join text \" of \" join call next 0 join show"
    print "after" n ":"
  }
  print "halt  next: load 0 number 1 add dup store 0 ret"
}' > many.tasm
"$PROGRAM" assemble many.tasm -o many.tale
"$PROGRAM" list many.tale |
  fill_in 's/: box {1} of {2}/: de los {2} cajones que quedan en el almacén del puerto, el {1}/' > many.po
"$PROGRAM" translate many.tale many.po -o many-es.tale
"$PROGRAM" run many-es.tale > shown
awk 'BEGIN {
  for (n = 1; n <= 1600; n++) if (n % 3) {
    count += 2
    print n ": de los " count " cajones que quedan en el almacén del puerto, el " count - 1
  }
}' | diff - shown

"$PROGRAM" dump many.tale > dumped.tasm
"$PROGRAM" assemble dumped.tasm -o again.tale
cmp many.tale again.tale

# One message of 13,000 scraps.
awk 'BEGIN {
  print "memory 65535 text \"a\""
  for (n = 1; n < 13000; n++) print "text \"a\" join"
  print "show halt"
}' > long.tasm
"$PROGRAM" assemble long.tasm -o long.tale
"$PROGRAM" list long.tale | fill_in 's/a/be/g' > long.po
"$PROGRAM" translate long.tale long.po -o long-es.tale
"$PROGRAM" run long-es.tale > shown
awk 'BEGIN { for (n = 0; n < 13000; n++) printf "be"; print "" }' | cmp - shown

# 3,200 messages of three phrases from a stock of 300, with a blank. They fill the memory, so the
# catalog only fits if its phrases are found. It has two seconds, and has to give the same file twice.
awk 'function draw(count) { state = (state * 75 + 74) % 65537; return state % count }
BEGIN {
  split("la el de puerta llave vieja oscura bajo junto mesa puente torre", words)
  for (n = 0; n < 300; n++) {
    size = 6 + draw(28)
    while (length(stock[n]) < size) stock[n] = stock[n] words[1 + draw(12)] " "
  }
  print "memory 65535" > "phrases.tasm"
  for (n = 0; n < 3200; n++) {
    a = stock[draw(300)]; b = stock[draw(300)]; c = stock[draw(300)]
    printf "text \"%s\" text \"%s\" join load 0 join text \"%s\" join show\n", toupper(a), toupper(b), toupper(c) > "phrases.tasm"
    printf "msgctxt \"%04x\" msgid \"%s\" ", 18 * n + 17, toupper(a b "{1}" c) > "phrases.po"
    printf "msgstr \"%s\"\n", c "{1}" b a > "phrases.po"
    print c "0" b a > "expected"
  }
  print "halt" > "phrases.tasm"
}'
"$PROGRAM" assemble phrases.tasm -o phrases.tale
timeout 2 "$PROGRAM" translate phrases.tale phrases.po -o phrases-es.tale
"$PROGRAM" translate phrases.tale phrases.po -o again.tale
cmp phrases-es.tale again.tale
"$PROGRAM" run phrases-es.tale | cmp - expected

# 1,000 lines of prose, a tenth of which keep their own words, so that every way is tried.
awk 'function draw(count) { state = (state * 75 + 74) % 65537; return state % count }
function line(  text) { while (length(text) < 56) text = text words[draw(1 + draw(3000))]; return text }
BEGIN {
  for (n = 0; n < 3000; n++) {
    for (left = 2 + draw(6); left > 0; left--) words[n] = words[n] substr("aeioulnrstdcmp", 1 + draw(14), 1)
    words[n] = words[n] " "
  }
  print "memory 65535" > "prose.tasm"
  for (n = 0; n < 1000; n++) {
    before = line(); after = n % 10 ? line() : before
    print "text \"" before "\" show" > "prose.tasm"
    printf "msgctxt \"%04x\" msgid \"%s\" msgstr \"%s\"\n", 5 * n + 4, before, after > "prose.po"
    print after > "expected"
  }
  print "halt" > "prose.tasm"
}'
"$PROGRAM" assemble prose.tasm -o prose.tale
timeout 2 "$PROGRAM" translate prose.tale prose.po -o prose-es.tale
"$PROGRAM" run prose-es.tale | cmp - expected

# 1,400 rooms, each with a noun in a variable, a plural that a branch chooses, and a line that a
# routine prints. Any noun may fill any room's line. It has two seconds to be listed, and two to be
# translated.
awk 'BEGIN {
  print "memory 65535"
  for (n = 1; n <= 1400; n++) {
    print "text \"box " n "\" store 0 text \"You see the \" load 0 join"
    print "number " (n % 2) " jump_unless many" n " text \"\" jump counted" n
    print "many" n ": text \"es\" counted" n ": join text \" here.\" join call say 1 drop"
    print (n % 2 ? "Una" : "Varias") " de caja " n > "expected"
  }
  print "halt  say: dup show ret"
}' > rooms.tasm
"$PROGRAM" assemble rooms.tasm -o rooms.tale
timeout 2 "$PROGRAM" list rooms.tale > listed.po
test "$(grep -c '^#\. A fragment for .* and others$' listed.po)" = 1400
sed -e '/^msgstr ""$/d' -e '1,5d' -e '/^msgid/{p;s/^msgid/msgstr/;s/""/"Una"/;s/"es"/"Varias"/;s/box/caja/;s/You see.*\./{2} de {1}/;}' listed.po > rooms.po
timeout 2 "$PROGRAM" translate rooms.tale rooms.po -o rooms-es.tale
"$PROGRAM" run rooms-es.tale | cmp - expected

# One line of 7,000 fragments, each of which fills the next.
awk 'BEGIN {
  print "memory 65535 text \"a\" store 0"
  for (n = 1; n < 7000; n++) print "load 0 text \"a\" join store 0"
  print "load 0 show halt"
}' > nested.tasm
"$PROGRAM" assemble nested.tasm -o nested.tale
"$PROGRAM" list nested.tale | fill_in 's/a/be/' > nested.po
"$PROGRAM" translate nested.tale nested.po -o nested-es.tale
"$PROGRAM" run nested-es.tale > shown
awk 'BEGIN { for (n = 0; n < 7000; n++) printf "be"; print "" }' | cmp - shown

# 13,000 messages in 19 wordings, with a general entry for each after the catalog that's listed.
# They only fit if each wording is stored once. Written out, they give the same file.
awk 'BEGIN {
  print "memory 65535"
  for (n = 0; n < 13000; n++) {
    print "text \"Door " n % 19 " is shut.\" show"
    print "La puerta " n % 19 " no se abre." > "expected"
  }
  print "halt"
  for (n = 0; n < 19; n++) {
    print "msgid \"Door " n " is shut.\" msgstr \"La puerta " n " no se abre.\"" > "general.po"
  }
}' > doors.tasm
"$PROGRAM" assemble doors.tasm -o doors.tale
"$PROGRAM" list doors.tale > listed.po
cat listed.po general.po > doors.po
timeout 2 "$PROGRAM" translate doors.tale doors.po -o doors-es.tale
"$PROGRAM" run doors-es.tale | cmp - expected
fill_in 's/Door/La puerta/;s/is shut/no se abre/' < listed.po > doors.po
"$PROGRAM" translate doors.tale doors.po -o again.tale
cmp doors-es.tale again.tale

# One general entry that comes to 26 MB of words, in all its places, is refused for want of memory.
awk 'BEGIN { print "memory 65535"; for (n = 0; n < 13000; n++) print "text \"a\" show"; print "halt" }' > same.tasm
awk 'BEGIN { printf "msgid \"a\" msgstr \""; for (n = 0; n < 1000; n++) printf "be"; print "\"" }' > same.po
"$PROGRAM" assemble same.tasm -o same.tale
status=0
"$PROGRAM" translate same.tale same.po -o same-es.tale 2> refusal || status=$?
test "$status" = 1
grep -q 'more than the machine has$' refusal
test ! -e same-es.tale

# 1,400 openings that a branch finishes, and as many messages that show a value from the stack. They
# only fit with their words in place.
awk 'function draw(count) { state = (state * 75 + 74) % 65537; return state % count }
BEGIN {
  split("Abres Cierras Miras Rompes Empujas", verbs)
  split("la puerta.,el cofre.,la caja.,el cajón.,la ventana.", nouns, ",")
  print "memory 65535 number 7" > "shared.tasm"
  for (n = 0; n < 1400; n++) {
    verb = 1 + draw(5); one = 1 + draw(5); other = 1 + (one + draw(4)) % 5
    printf "text \"Do%d \" number %d jump_unless a%d text \"it%d.\" join show ", verb, n % 2, n, one > "shared.tasm"
    printf "jump b%d a%d: text \"it%d.\" join show b%d:\n", n, n, other, n > "shared.tasm"
    print "dup text \" coins, \" join load 1 join text \" gems and \" join load 2 join text \" keys.\" join show" > "shared.tasm"
    print verbs[verb] " " nouns[n % 2 ? one : other] "\n7 monedas, 0 gemas y 0 llaves." > "expected"
  }
  print "halt" > "shared.tasm"
  for (verb = 1; verb <= 5; verb++) for (one = 1; one <= 5; one++) {
    printf "msgid \"Do%d it%d.\" msgstr \"%s %s\"\n", verb, one, verbs[verb], nouns[one]
  }
  print "msgid \"{1} coins, {2} gems and {3} keys.\" msgstr \"{1} monedas, {2} gemas y {3} llaves.\""
}' > shared.po
"$PROGRAM" assemble shared.tasm -o shared.tale
timeout 2 "$PROGRAM" translate shared.tale shared.po -o shared-es.tale
"$PROGRAM" run shared-es.tale | cmp - expected
