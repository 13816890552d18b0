# Reviews

## 2027-01-07, at 26a7a98
I found no wrong words, wrong values, lost files or panics. I found three ways to break the bound on size, and the first two can leave an ordinary game with no translation.

### What I tried
- About 42,000 random programs with loops, rolls, routines, files and fragments, run beside their translations in an emulator of my own. The catalogs mixed general, addressed, empty and fuzzy entries, with shuffled blanks. All played as their originals and their written-out catalogs did, and all could be listed again.
- Odd catalogs: words that look like blanks, control characters, CR LF, split strings, repeated entries, huge numbers, bad escapes, files cut short, and a pass through `msgmerge`.
- Outputs that reach an input by a symbolic link, a hard link or `..`, a full disk, and piping `translate` into `list`.
- Games of nearly 64 KB with chains of jumps, loops and calls, and messages of 62 to 65 blanks. The slowest took 2.9 s, with two long ruled lines in each of 2,500 messages.
- Sizes, on some 2,000 drawn games of phrases with repeated messages. Only one passed the 5% bound, at 105.2%. It had five phrases of up to 200 characters, which is outside the range in README.md's table.

### Bugs
NOTES.md says that translations made of recurring phrases take at most 5% more memory than the plain program, apart from fragments, and blanks that a branch chooses or that are arguments. `list` finds none of those in these games. For each, assemble g.tasm, and run `reword translate g.tale g.po -o es.tale`.

**1. A game whose messages share their opening words is refused, though its translation fits.**

    { echo memory 1200
      for n in $(seq 50); do
        echo 'text "You open " load 0' "jump_unless a$n" 'text "the door." join show' "jump b$n"
        echo "a$n:" 'text "the chest." join show' "b$n:"
      done
      echo halt; } > g.tasm
    echo 'msgid "You open the door." msgstr "Abres la puerta."
    msgid "You open the chest." msgstr "Abres el cofre."' > g.po

- Right: a program of at most 1,182 bytes. The original takes 1,129, and with "Abres ", "la puerta." and "el cofre." in place of its scraps it takes 1,126.
- Got: exit code 1, and "the program needs 1232 bytes, which is 32 more than the machine has". That's 109%.
- It's worse with more phrases. The same game with five verbs and five nouns needs 1,626 bytes, against 1,186 by hand (137%). Drawn games of 3,000 such messages took 143% to 151%, and up to 165% where a `dup` shares the opening words.

**2. A game that branches partway through its messages is refused, though its translation fits.** The branch has nothing to do with the message, whose blanks are plain variables in their original order.

    { echo memory 1620
      for n in $(seq 50); do
        echo 'text "You have " load 0 join load 1' "jump_unless a$n number 0 store 1 a$n:"
        echo 'text " coins and " join load 2 join text " keys." join show'
      done
      echo halt; } > g.tasm
    echo 'msgid "You have {1} coins and {2} keys." msgstr "Tienes {1} monedas y {2} llaves."' > g.po

- Right: a program of at most 1,603 bytes. The original takes 1,527, and so does the one with the three Spanish phrases in place of its scraps.
- Got: exit code 1, and "the program needs 1677 bytes, which is 57 more than the machine has". That's 110%. A branch just before the `show` costs as much.

**3. One message whose calculation fills the stack makes the whole game larger.** Few real games would have one.

    { echo memory 1400
      for n in $(seq 50); do
        echo 'text "You have " load 0 join text " coins and " join load 2 join text " keys." join show'
      done
      for n in $(seq 64); do echo load 0; done
      for n in $(seq 63); do echo add; done
      echo 'text " points" join show halt'; } > g.tasm
    echo 'msgid "You have {1} coins and {2} keys." msgstr "Tienes {1} monedas y {2} llaves."
    msgid "{1} points" msgstr "Puntos: {1}"' > g.po

- Right: a program of at most 1,347 bytes, since it takes 1,283 by hand.
- Got: exit code 1, and "the program needs 1433 bytes, which is 33 more than the machine has". That's 112%. With a sum of 62 values in place of 64, it takes 1,276.

### For the owner to decide
Each of these could hurt a translator, and I saw each happen. README.md or NOTES.md allows the first four.
- **A general entry can leave a word in English without saying so.** Say that "lamp" is stored in two variables, and the second is later reused for a command that's compared. A general entry for it gives "You see the lámpara" and "You take the lamp". The only sign is the summary's count of what's left alone. Should `translate` name the places that it passed over?
- **A catalog that mixes general and addressed entries may be refused where its written-out form fits.** One game of 90 messages needed 1,540 bytes mixed and 1,510 written out, on a machine of 1,520. Of 300 such games, 94 came out larger mixed, by up to 30 bytes, and others smaller by as much. Does "plays just as if" it were written out also mean that it fits?
- **A message with many blanks can't be translated, even in its own order.** "Board: " and 64 squares, as in chess, gets the whole catalog refused when only the word changes. The original needs two places on the stack.
- **A translation can stop a game as it's played,** by making a string longer than 65,535 characters. `translate` gives no warning.
- **`msgmerge` retires general entries.** Merged with a fresh `list`, a general entry becomes an obsolete `#~` one. `translate` then succeeds without it, and only the summary shows that. README.md could warn of this.
- **Two rare spellings of the fuzzy flag are missed,** `#, fuzzy c-format` without a comma, and `#! fuzzy`. `msgfmt` takes both as fuzzy, and `translate` uses the unchecked words.
