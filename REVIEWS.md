# Reviews

## 2027-01-07, at 26a7a98
I found no wrong words, wrong values, lost files or panics. I found three ways to break the bound on size, and the first two can leave an ordinary game with no translation.

### What I tried
- About 42,000 random programs with loops, rolls, routines, files and fragments, run beside their translations in an emulator of my own. The catalogs mixed general, addressed, empty and fuzzy entries, with shuffled blanks. All played as their originals and their written-out catalogs did, and all could be listed again.
- Odd catalogs: words that look like blanks, control characters, CR LF, split strings, repeated entries, huge numbers, bad escapes, files cut short, and a pass through `msgmerge`.
- Outputs that reach an input by a symbolic link, a hard link or `..`, a full disk, and piping `translate` into `list`.
- Games of nearly 64 KB with chains of jumps, loops and calls, and messages of 62 to 65 blanks. The slowest took 2.9 s, with two long ruled lines in each of 2,500 messages.
- Sizes, on some 2,000 drawn games of phrases with repeated messages. Only one passed the 5% bound, at 105.2%. It had five phrases of up to 200 characters, which is outside the range in README.md's table.

### Bugs
NOTES.md says that translations made of recurring phrases take at most 5% more memory than the plain program, apart from fragments, and blanks that a branch chooses or that are arguments. `list` finds none of those in these games. For each, assemble g.tasm, and run `reword translate g.tale g.po -o es.tale`.

**1. A game whose messages share their opening words is refused, though its translation fits.**

    { echo memory 1200
      for n in $(seq 50); do
        echo 'text "You open " load 0' "jump_unless a$n" 'text "the door." join show' "jump b$n"
        echo "a$n:" 'text "the chest." join show' "b$n:"
      done
      echo halt; } > g.tasm
    echo 'msgid "You open the door." msgstr "Abres la puerta."
    msgid "You open the chest." msgstr "Abres el cofre."' > g.po

- Right: a program of at most 1,182 bytes. The original takes 1,129, and with "Abres ", "la puerta." and "el cofre." in place of its scraps it takes 1,126.
- Got: exit code 1, and "the program needs 1232 bytes, which is 32 more than the machine has". That's 109%.
- It's worse with more phrases. The same game with five verbs and five nouns needs 1,626 bytes, against 1,186 by hand (137%). Drawn games of 3,000 such messages took 143% to 151%, and up to 165% where a `dup` shares the opening words.

**2. A game that branches partway through its messages is refused, though its translation fits.** The branch has nothing to do with the message, whose blanks are plain variables in their original order.

    { echo memory 1620
      for n in $(seq 50); do
        echo 'text "You have " load 0 join load 1' "jump_unless a$n number 0 store 1 a$n:"
        echo 'text " coins and " join load 2 join text " keys." join show'
      done
      echo halt; } > g.tasm
    echo 'msgid "You have {1} coins and {2} keys." msgstr "Tienes {1} monedas y {2} llaves."' > g.po

- Right: a program of at most 1,603 bytes. The original takes 1,527, and so does the one with the three Spanish phrases in place of its scraps.
- Got: exit code 1, and "the program needs 1677 bytes, which is 57 more than the machine has". That's 110%. A branch just before the `show` costs as much.

**3. One message whose calculation fills the stack makes the whole game larger.** Few real games would have one.

    { echo memory 1400
      for n in $(seq 50); do
        echo 'text "You have " load 0 join text " coins and " join load 2 join text " keys." join show'
      done
      for n in $(seq 64); do echo load 0; done
      for n in $(seq 63); do echo add; done
      echo 'text " points" join show halt'; } > g.tasm
    echo 'msgid "You have {1} coins and {2} keys." msgstr "Tienes {1} monedas y {2} llaves."
    msgid "{1} points" msgstr "Puntos: {1}"' > g.po

- Right: a program of at most 1,347 bytes, since it takes 1,283 by hand.
- Got: exit code 1, and "the program needs 1433 bytes, which is 33 more than the machine has". That's 112%. With a sum of 62 values in place of 64, it takes 1,276.

### For the owner to decide
Each of these could hurt a translator, and I saw each happen. README.md or NOTES.md allows the first four.
- **A general entry can leave a word in English without saying so.** Say that "lamp" is stored in two variables, and the second is later reused for a command that's compared. A general entry for it gives "You see the lámpara" and "You take the lamp". The only sign is the summary's count of what's left alone. Should `translate` name the places that it passed over?
- **A catalog that mixes general and addressed entries may be refused where its written-out form fits.** One game of 90 messages needed 1,540 bytes mixed and 1,510 written out, on a machine of 1,520. Of 300 such games, 94 came out larger mixed, by up to 30 bytes, and others smaller by as much. Does "plays just as if" it were written out also mean that it fits?
- **A message with many blanks can't be translated, even in its own order.** "Board: " and 64 squares, as in chess, gets the whole catalog refused when only the word changes. The original needs two places on the stack.
- **A translation can stop a game as it's played,** by making a string longer than 65,535 characters. `translate` gives no warning.
- **`msgmerge` retires general entries.** Merged with a fresh `list`, a general entry becomes an obsolete `#~` one. `translate` then succeeds without it, and only the summary shows that. README.md could warn of this.
- **Two rare spellings of the fuzzy flag are missed,** `#, fuzzy c-format` without a comma, and `#! fuzzy`. `msgfmt` takes both as fuzzy, and `translate` uses the unchecked words.

## 2027-01-07, at 81c4fd8
This looked where the review above didn't. I found no wrong words, wrong values, lost files or panics either. I found four more ways to have a catalog refused that fits. Three break the bound on size, and the first of those needs nothing unusual in the code.

### What I tried
- About 24,000 random programs written straight as bytes, and run beside their translations in an emulator of my own. They had overlapping text, needless far jumps, both forms of `roll`, odd characters, stacks of up to 64 values, and sometimes a damaged byte. All that were accepted played as their originals did, and none grew when no words changed. A fifth also went through `dump` and `assemble`.
- About 2,500 of those through the build from before general entries, e8b9328. Each gave the same file.
- Sizes, on some 12,000 drawn games in README.md's range, with half-finished catalogs, entries that keep their own words, and phrases that both languages have. None was more than 0.1% over the plain program. Then 16,000 with phrases of 2 to 255 characters, which found bug 1.
- Times, on games of 28 to 60 KB with up to 60 values kept on the stack through 1,700 branches or loops, padded screens, and thousands of messages shown while another is being built. The slowest took 0.75 s.
- `run` with CR LF, control characters and a slow pipe, odd assembly, `/dev/stdin` and `/dev/stdout` leading to an input, closed streams, and catalogs from `msgcat`, `msginit`, `msgen` and `msgunfmt`.

### Bugs
NOTES.md's 5% bound covers the first three. `list` finds no fragments in them, and no blank that a branch chooses or that's an argument. For each, assemble g.tasm, and run `reword translate g.tale g.po -o es.tale`. "By hand" is the same source with the Spanish phrases in place of the English ones.

**1. A game whose recurring sentences make messages of over 255 characters is refused, though its translation fits.**

    room='You are in a damp, dark hall cut from the living rock, where water drips without end from a roof too high to see. '
    way='A narrow passage leads north, and a worn spiral stair goes down to the dungeons of the castle.'
    noise='Far away you hear chains dragged over the stone floor, and a cold draft makes your torch flicker.'
    sala='Estás en una sala húmeda y oscura, excavada en la roca viva, donde el agua gotea sin cesar desde un techo que no alcanzas a ver. '
    paso='Un pasadizo estrecho se aleja hacia el norte, y una escalera de caracol con los peldaños gastados baja a las mazmorras del castillo.'
    ruido='Oyes a lo lejos el ruido de unas cadenas que se arrastran por el suelo de piedra, y una corriente de aire frío agita tu antorcha.'
    { echo memory 1500
      for n in $(seq 50); do
        echo "text \"$room\" text \"$way\" join show"
        echo "text \"$room\" text \"$noise\" join show"
      done
      echo halt; } > g.tasm
    echo "msgid \"$room$way\" msgstr \"$sala$paso\"
    msgid \"$room$noise\" msgstr \"$sala$ruido\"" > g.po

- Right: a program of at most 1,460 bytes, since it takes 1,391 by hand.
- Got: exit code 1, and "the program needs 1520 bytes, which is 20 more than the machine has". That's 109%.
- I tried 636 ways to pair three such sentences, with each pair shown in 50 places. Every one broke the bound, at up to 133%. Drawn games broke it only if they had a few phrases, which could be over 120 characters long. Those are longer than the phrases in README.md's table, but NOTES.md sets no limit.

**2. A game whose messages start with a value that it keeps on the stack is refused, though its translation fits.** The blanks stay in their original order.

    { echo memory 1300; echo number 7
      for n in $(seq 50); do
        echo 'dup text " coins, " join load 1 join text " gems and " join load 2 join text " keys." join show'
      done
      echo halt; } > g.tasm
    echo 'msgid "{1} coins, {2} gems and {3} keys." msgstr "{1} monedas, {2} gemas y {3} llaves."' > g.po

- Right: a program of at most 1,240 bytes, since it takes 1,181 by hand.
- Got: exit code 1, and "the program needs 1431 bytes, which is 131 more than the machine has". That's 121%.
- Showing what the player typed before storing it, as in `ask dup text " has " join load 2 join text " keys." join show store 1`, takes 111%. Showing one value twice by a `dup` takes 118%.

**3. A game that builds two lines before it shows them is refused, though its translation fits.**

    { echo memory 1800
      for n in $(seq 50); do
        echo 'text "Coins: " load 0 join text ", keys: " join load 1 join'
        echo 'text "Coins: " load 2 join text ", keys: " join load 3 join roll 1 show show'
      done
      echo halt; } > g.tasm
    echo 'msgid "Coins: {1}, keys: {2}" msgstr "Monedas: {1}, llaves: {2}"' > g.po

- Right: a program of at most 1,753 bytes, since it takes 1,670 by hand.
- Got: exit code 1, and "the program needs 2120 bytes, which is 320 more than the machine has". That's 127%.

**4. A message with no blanks is refused for having too many.** It takes a nearly full stack, so few real games would meet it.

    { echo memory 9000; echo 'text "The hatch is locked." show'
      for n in $(seq 63); do echo number 0; done
      echo 'text "The door is locked." show halt'; } > g.tasm
    echo 'msgid "The hatch is locked." msgstr "La trampilla de hierro está cerrada con llave."
    msgid "The door is locked." msgstr "La puerta está cerrada con llave."' > g.po

- Right: a translated program. By hand it takes 279 bytes, and plays. NOTES.md only asks for room on the stack for a message's blanks and for text that other code takes too, and these have neither.
- Got: exit code 1, and "at 00c6, more blanks would wait than the stack holds". That's the door's message, whose entry is accepted once the hatch's is removed.

### For the owner to decide
I saw each of these happen.
- **gettext's tools drop the end of the catalog.** After `msgcat`, `msgmerge` or `msginit`, the closing comments are gone, so a translator who starts from that file isn't told which commands must stay in English. Should they be attached to an entry?
- **One stray quote hides a catalog's other mistakes.** README.md says that each faulty entry is reported. With `msgstr "Estás "en" el…"`, the only report is "expected msgid" at that line, and a missing blank further down goes unmentioned until it's mended.
- **A general entry's msgid isn't composed, though its translation is.** If an editor writes the é of `msgid "The café"` as two characters, it's refused as matching nothing, and looks just like the one that matches.
- **A catalog whose lines end in a lone CR translates nothing.** It's read as one comment, and `translate` saves the English game with exit code 0. Only the summary shows it.
- **One typed character can end `run`.** A player who gives the name O’Neil, with a curly quote, gets exit code 1, and loses the game and its files. It could ask again.
- **`list` accepts a program with no code,** though `run` says that it runs past its end, and NOTES.md says that such programs are refused. It hurts nobody that I can see.
