# reword
`reword` lets you translate an old game when all that you have is its compiled program. Such games build their sentences from scraps, as in `"You are in " + name + "'s cellar."`, and the scraps can't be translated one by one. `reword` finds the whole messages, and lists them with a numbered blank for each value, as in `You are in {1}'s cellar.` You translate those, with the blanks in any order. `reword` then writes a new program that shows your words, does everything else as before, and fits the same small memory.

It works on programs for the Tale machine, which MACHINE.md describes.

## Translate a game
First build `reword`, and assemble the demo to have a game to work on.

    stet build -o tmp/reword
    tmp/reword assemble demo/cellar.tasm -o tmp/cellar.tale

**1. List the messages.** `list` prints a *catalog*, which is a gettext PO file in UTF-8, and then counts what it found.

    $ tmp/reword list tmp/cellar.tale > tmp/es.po
    Messages: 9 traced, 0 left alone.
    Fragments: 2 traced, 0 left alone.

**2. Fill in the catalog.** Write each translation after `msgstr`, in a PO editor or as plain text. demo/es.po is a finished one, and this is one of its entries:

    #. {1} is the result of the routine at 00d7
    #. {2} is variable 0
    #. {3} is variable 2
    msgctxt "004c"
    msgid "On turn {1}, {2} has {3} gold coins."
    msgstr "{2} tiene {3} monedas de oro en el turno {1}."

**3. Write the translated game.**

    $ tmp/reword translate tmp/cellar.tale demo/es.po -o tmp/sotano.tale
    Messages: 9 translated, 0 still to do, 0 left alone.
    Fragments: 2 translated, 0 still to do, 0 left alone.
    Memory: 478 of 512 bytes.

**4. Play it.**

    $ printf 'Inés\ntake\nquit\n' | tmp/reword run tmp/sotano.tale
    ¿Cómo te llamas?
    Estás en el sótano de Inés.
    Escribe take (coger), open (abrir), save (guardar) o quit (salir).
    Inés tiene 3 monedas de oro en el turno 1.
    Escribe take (coger), open (abrir), save (guardar) o quit (salir).
    1 turno

If the catalog has mistakes, `translate` reports each faulty entry by its line. If the game wouldn't fit, it says by how many bytes. Either way it writes nothing. The exit code is 1 if what a file holds is refused, and 2 for a wrong command line or a file that can't be read or written. There's also `dump`, which prints a program's instructions.

## Filling in a catalog
Use each blank exactly once, and write a brace twice. An entry that's empty or marked fuzzy keeps its original words, and `{}` stands for no words at all.

### Words that fill a blank
Words that reach a blank through a variable, a routine or a branch are *fragments*, and have entries of their own. A fragment's translation appears in every blank that it fills, as this plural ending's does in `{1} turn{2}`:

    #. A fragment for 00bd
    msgctxt "00b8"
    msgid "s"
    msgstr "turnos"

### Words that stay as they are
The comments on the catalog's heading list the words that stay as they are, because the game compares them or names a file with them. The player still has to type `take`, so your translations should say so. A fragment that may be compared or saved, or name a file, is left alone, so commands still work and saved games pass between languages.

The catalog ends with a list of the messages and fragments that are left alone. gettext's `msginit`, `msgcat` and `msgmerge` drop that list, but keep the comments on the heading.

### One entry for many places
An entry without msgctxt is *general*. It translates every message and fragment whose whole template is exactly its msgid, and each fills the blanks with its own values:

    msgid "You see the {1}."
    msgstr "Ves {1}."

An entry with an address wins there, whichever comes first, unless it's empty or fuzzy. So you can add general entries to a catalog just as `list` printed it. A general entry passes over whatever is left alone. It's refused if nothing that can be translated has its template, or if it's the second for its msgid. One with an empty msgid is the catalog's heading, so an empty fragment needs its address.

**`msgmerge` makes general entries obsolete** (`#~`), so that they translate nothing. Keep them in a file of their own, under a copy of the heading, and join it on after each merge:

    msgcat --use-first es.po general.po -o all.po

## When a translation doesn't fit

### The stack
The machine's stack holds 64 values. It has to have room for all of a translated message's or fragment's blanks at once, for any of its text that other code takes too, and for up to two more values while the words are joined. That holds even if the blanks keep their order. If there's no room, the catalog is refused with the address, and with "more blanks would wait than the stack holds".

That usually takes some 60 blanks, but a message with none can be refused on a stack that's all but full. After 63 `number 0`, `text "x" show` is refused a translation of 300 characters. One `text` pushes at most 255, so those words need two places, and only one is left.

### The memory
`translate` stores the phrases that recur in a catalog once. It tries several ways to do that, and keeps the smallest program.

Translations made of recurring phrases take at most 5% more memory than *by hand*, which is the same source with the translated phrases in place of the original's. That's tested on drawn games, and has the exceptions below. A *shared* scrap is one that several places take. Each cost but the last was measured, as the worst of some hundreds of games that had nothing but that shape, so a game with a few such messages pays much less.

| Shape | Example | Against by hand |
|-|-|-|
| Blanks change places, and aren't all calculated in the straight code just before the display call. By hand has one `roll` more. | A value that a `dup` keeps, a blank that a branch chooses or that's an argument, a fragment, or two lines built at once | 115% |
| Blanks change places in a message that shares a scrap | `"You give "`, and then a branch | 130%, or 175% if a `dup` shares it among several messages |
| A shared scrap is in the middle of a message's words | `" is "` is pushed, and each branch puts words on both sides | 125% |
| A shared scrap is at both ends of the words, or opens one message and closes another | `text "***" dup`, for a banner | 165% |
| Two shared scraps come side by side | `text "You " text "open "`, and a branch that joins them | 110%, and within 5% in 19 games of 20 |
| A shared scrap is needed elsewhere, as it's compared or stored, or goes to an entry that isn't translated | `text "key" dup store 0 text " found!" join show` | 125% where it's stored, and up to 165% if a `dup` shares it among several messages |
| A message is built on a stack that's all but full, and its new words need one more place there | 63 values wait under a scrap whose translation has over 255 characters, and some are gone before the message is shown. If they're all still there, the catalog is refused, as above | Up to 175%, since no message's words can then take the places of its scraps. This cost is inferred, and wasn't measured |

**The search can also miss,** so a catalog may be refused that could be made to fit by hand. That's likeliest with a handful of messages made of sentences of over 100 characters. About one such drawn game in 3,000 passes 5%, and the worst took 107%.

Most games do better. The next table gives the result's memory as a share of the plain program's, which stores each phrase once and pushes it with one `text`. Each cell has the mean and the worst of 21 games that src/drawn_phrases.tests draws. A message has two to four phrases of 6 to 40 characters, and up to three blanks.

| Messages | 10 phrases | 60 phrases | 300 phrases |
|-|-|-|-|
| 50 | 93%, 98.9% | 88%, 98.0% | 72%, 87.1% |
| 300 | 86%, 97.9% | 97%, 99.8% | 87%, 95.7% |
| 2,000 | 72%, 86.5% | 94%, 99.5% | 97%, 99.9% |

- Phrases that are nearly alike are the hardest. The worst of that file's 1,000 such games takes 100.7%, and the worst of 22,000 from a wider trial took 104.3%.
- If one `text` is both a translated fragment and the words of an untranslated entry, both wordings are stored, and it takes five or seven bytes to put the original back.
- Prose takes 1.6% less on the whole than if each string only reused those before it, and no text ever takes more.
- A game of nearly 64 KB takes about 0.3 s, or 0.9 s if it's all long phrases and some messages keep their own words.

## What's proved
The proofs say that a result is right if there is one. That a good catalog is accepted, and that `reword` doesn't crash, are only tested, though decoding a program's file is proved never to crash.

These are proved of a catalog that's accepted:

- Each translation has each of its entry's blanks exactly once, and no others. The check of the blanks never refuses one that does.
- Each translation comes from an entry for just that template, which isn't empty, fuzzy or the heading. No message or fragment is translated twice.
- Every such entry with an address is used, and wins over a general one.
- A general entry reaches every other place that has its template, apart from those left alone, which nothing translates.

Reading the catalog's text, and spelling a template as a msgid, are only tested.

These are proved of the files:

- Every display call in the program is in the catalog that `list` prints, by its address, as an entry or as left alone. The rest of what it prints is only tested.
- The file that `translate` saves reads back as the translated program, and fits the original's memory. That each near jump reaches its target is checked whenever a file is written.
- `translate` only saves once the system has said that the output is neither the program nor the catalog.

These are proved of the translated program:

- It has every translation that changes any words.
- It has the original's calculations, calls, jumps, input and output, in the same order, and each jump and call lands between the same two of them.
- If a catalog changes no words, the program is never larger than the original, and never refused for want of room on the stack. Two parts of that are only tested: recognizing that the words are the same, and that laying out the original's jumps again adds no bytes.
- A routine is taken to come back if a path leads from its start to a `ret`, and only then. That tracing stops at just the calls that can't come back, and that no run goes past one, is only tested.

The rest rely on the *tracer*, which works out where each value on the stack comes from. They're proved of what it found. **That the tracer is right about every run is only tested.**

- A template has just the words that its message or fragment joins, in order, with its blanks numbered in that order.
- A message that's reached gets an entry if its template has words, or two or more blanks, and only then.
- Every string of the program's that may fill a blank is found as a fragment, by the routes in NOTES.md. That `list` then prints it is only tested.
- A translated message or fragment has the translator's words, byte for byte, with each blank's own value where its number stands. That holds whether the words are all joined at the end, or take the places of the original's scraps. A fragment is always a string, even if it's only a blank that holds a number. Two things that it relies on are checked on every call: that no instruction is rewritten twice, and that text which the search finds to share really matches.
- Text that's compared, is saved or names a file keeps its original bytes there. No fragment is translated if it may get to one of those places, alone or inside another string.
- Text and joins are only removed, emptied or given new words if nothing but translations used them. A message or a fragment that isn't translated keeps its own words, even if they're also a fragment that is. Every other instruction still does the same to the same values.

The proofs about translated code take one instruction at a time, and none runs a whole program. src/meaning.stet has their terms. They also stop short of a last pass, which saves bytes by moving words in among the blanks. Each time that pass runs, `translate` checks that every calculation, jump, input and output still gets the same values. That check is itself only tested.

## What's only tested
- That the tracer is right, and that a whole translated program does what its original does. Thousands of tangled random programs are run beside their translations, and compared at the operands of every calculation, input and output. What's shown, stored, passed or returned has to be in the translator's words, and all else as in the original. Each operand is also checked against where the tracer said that it would come from.
- That no more fragments are listed or left alone than the rules say, and which messages each is for. That's compared with a slow reading of the rules. Messages are too, and with programs that are written from drawn messages, whose templates and values are known beforehand.
- That general entries give the translations that they would if they were written out. Thousands of random catalogs are compared with their written-out forms.
- That the catalog lists all the words that stay, and all that a run shows. Random programs are run with a note of the text that each value was made from.
- That a good translation isn't refused for want of room in the largest memory, with drawn messages of up to 62 parts, and examples at the limits of the stack and the memory. The rewritten code is checked against the stack's size on every run.
- Which code is reached, and which programs are refused. That's compared with a slow reading of the rules, and with runs.
- How much room sharing saves, how long it takes, and that it gives the same file each time. Drawn games are held to 5% more than the plain program, and those of src/by_hand.tests to 5% more than by hand.
- The catalog's format, which entries are fuzzy, the assembler and the emulator, that the opcodes are MACHINE.md's, and that `translate` never leaves half a file.

The scripts test/largest_*.sh take programs of nearly 64 KB through every command, in a few seconds.

## Finding your way in the code
NOTES.md has the rules that this page leaves out. `translate` goes through these files in src/, in this order:

1. flow.stet is the tracer, and messages.stet and fragments.stet find what can be translated.
2. catalog.stet checks the translators' entries against that.
3. smallest.stet tries each way to write the program. Its opening comment lists them in order.
4. steps.stet says what becomes of each scrap and join, and in_place.stet gives them the new words where it can.
5. sharing/ builds the new text, and sharing/sharing.stet says what each of its files does.
6. rewrite.stet replaces the code and repairs the jumps, and shorten.stet makes the last pass.

The tests of the commands are in src/main.tests and src/commands/. `stet prove --thorough` checks the proofs, and `stet test --thorough --scripts` runs all the tests.
