# reword
Old programs build their sentences from scraps, as in `"You are in " + name + "'s cellar."`, which can't be translated one by one. `reword` traces the joins that lead to each display call in a program's bytecode, and lists whole messages with numbered blanks. Given translations, it rewrites the code in the new word order, repairs the jumps, and stores repeated text once to stay within the machine's memory. MACHINE.md describes the bytecode.

## Try it

    stet build -o tmp/reword
    tmp/reword assemble demo/cellar.tasm -o tmp/cellar.tale
    tmp/reword list tmp/cellar.tale > tmp/new.po
    tmp/reword translate tmp/cellar.tale demo/es.po -o tmp/sotano.tale
    printf 'Inés\ntake\nopen\nquit\n' | tmp/reword run tmp/sotano.tale

`list` prints a catalog, which is a gettext PO file in UTF-8. demo/es.po is one that's been filled in:

    #. {1} is the result of the routine at 00d7
    #. {2} is variable 0
    #. {3} is variable 2
    msgctxt "004c"
    msgid "On turn {1}, {2} has {3} gold coins."
    msgstr "{2} tiene {3} monedas de oro en el turno {1}."

Use each blank exactly once, and write a brace twice. An entry that's empty or marked fuzzy keeps its original words, and `{}` stands for no words at all.

Words that reach a blank through a variable, a routine or a branch are *fragments*, and have entries of their own. A fragment's translation appears in every blank that it fills, as this plural ending's does in `{1} turn{2}`:

    #. A fragment for 00bd
    msgctxt "00b8"
    msgid "s"
    msgstr "turnos"

A fragment that may be compared or saved, or name a file, is left alone, so commands still work and saved games pass between languages. The catalog ends with the messages and fragments that are left alone, and the words that stay as they are because the program compares them or names a file with them.

An entry without msgctxt is *general*. It translates every message and fragment whose whole template is exactly its msgid, and each fills the blanks with its own values:

    msgid "You see the {1}."
    msgstr "Ves {1}."

An entry with an address wins there, unless it's empty or fuzzy, so you can add general entries to a catalog just as `list` printed it. A general entry passes over whatever is left alone. It's refused if nothing that can be translated has its template, or if it's the second for its msgid. One with an empty msgid is the catalog's heading, so an empty fragment needs its address.

`translate` reports each faulty entry by its line, or how many bytes too large the program would be, and then writes nothing. `run` plays a program, and `dump` prints its instructions. The exit code is 1 if what a file holds is refused, and 2 for a wrong command line or a file that can't be read or written.

## How small the result is
`translate` looks for the phrases that recur in a catalog, in several ways, and keeps the smallest program that it gets. **The search can still miss,** so a catalog may be refused that could be made to fit by hand.

The table gives the result's memory as a share of the plain program's, which stores each phrase once and pushes it with one `text`. Each cell has the mean and the worst of 21 games that src/drawn_phrases.tests draws. A message has two to four phrases of 6 to 40 characters, and up to three blanks.

| Messages | 10 phrases | 60 phrases | 300 phrases |
|-|-|-|-|
| 50 | 93%, 98.9% | 88%, 98.0% | 72%, 87.1% |
| 300 | 86%, 97.9% | 97%, 99.8% | 87%, 95.7% |
| 2,000 | 72%, 86.5% | 94%, 99.5% | 97%, 99.9% |

- Phrases that are nearly alike are the hardest. The worst of that file's 1,000 such games takes 100.7%, and the worst of 22,000 from a wider trial took 104.3%.
- A blank in a fragment, or one that a branch chooses or that's a routine's argument, can cost a byte or two more than by hand. Games that had only blanks which a branch chose took up to 109%.
- If one `text` is both a translated fragment and the words of an untranslated entry, both wordings are stored, and it takes five or seven bytes to put the original back.
- Prose takes 1.6% less on the whole than if each string only reused those before it, and never more.
- A game of nearly 64 KB takes about 0.3 s, or 0.9 s if it's all long phrases and some messages keep their own words.

## What's proved
A claim is about the calls that return, so only the decoder is proved never to crash.

- An accepted translation has each of its entry's blanks exactly once, and no others, and the test of the blanks refuses no translation that does. No message or fragment is translated twice. Reading the catalog's text is only tested.
- Each translation comes from an entry for just that template, which isn't empty, fuzzy or the heading. A place that has such an entry with its address is always translated, and never by a general one. A general entry misses no place that has its template, apart from those left alone, which nothing translates. Spelling a template as a msgid, reading a msgstr's words, and which general entries are refused, are only tested.
- A routine is taken to come back if a path leads from its start to a `ret`, and only then. That the tracer stops at just the calls that can't, and that no run goes past one, is only tested.
- If a catalog changes no words, the program is never larger than the original is with its jumps laid out afresh, and never refused for want of room on the stack. That laying them out adds nothing is only tested.
- The program that's chosen does what a rewrite does that has every translation which changes any words. If none does, it may be the original. A last pass moves words in among the blanks, and it's checked on every call that each calculation, jump, input and output still gets the same values. That check is itself only tested. The rest of these claims are about a rewrite before that pass, however its text is shared.
- The rewritten code has the original's calculations, calls, jumps, input and output, in the same order, and each jump and call lands between the same two of them.
- Every display call in the file is in the catalog that `list` prints, by its address, as an entry or as a message that's left alone. The rest of the catalog's text is only tested.
- The file that `translate` saves reads back as the program that was chosen, and fits the original's memory. Whether a near jump reaches is checked at run time.
- `translate` only saves once the system has said that the output is neither the program nor the catalog.

The tracer works out which instruction made each operand. These are proved of what it found, and that it's true of every run is only tested:

- A template has just the words that its message or fragment joins, in order, with its blanks numbered in that order.
- At a translated display call or fragment, its blanks are waiting on the stack. The new code joins the translator's words, byte for byte, with each blank's own value where its number stands, and touches nothing below them. A fragment is never left as a bare blank, which might be a number. Each repeat that the search for shared text proposes is checked on every call.
- Text that's compared, is saved or names a file, is still pushed there with its original bytes.
- No fragment is translated if any route leads from it, alone or inside another string, to a comparison, a saved value or a file's name.
- The only text and joins that are removed go nowhere but into a translated message or fragment, and so does shared text that loses its words. All other text keeps its bytes, unless it's a translated fragment, and a join or a display call that isn't translated gets even that text's original bytes. A roll moves whatever now stands for its values, and every other instruction stays, apart from its target.
- Every `text` or `join` whose string has a route to a blank, in a message or in a listed fragment, is listed as a fragment. The routes are those in NOTES.md. That `list` then prints it, with its words, is only tested.
- A message that's reached gets an entry just if it has words of its own, or two or more blanks. That the tracer doesn't take a value for shared or chosen when it isn't is only tested.

The claims on the rewrite are about one instruction at a time, and src/meaning.stet has their terms. No proof runs a whole program.

## What's only tested
- That the tracer is right, and that a whole translated program does what its original does. Thousands of tangled random programs are run beside their translations, and compared at the operands of every calculation, input and output. What's shown, stored, passed or returned has to be in the translator's words, and all else as in the original. Each operand is also checked against where the tracer said that it would come from.
- That no more fragments are listed or left alone than the rules say, and which messages each is for. That's compared with a slow reading of the rules. Messages are too, and with programs that are written from drawn messages, whose templates and values are known beforehand.
- That general entries give the translations that they would if they were written out. Thousands of random catalogs are compared with their written-out forms.
- That the catalog lists all the words that stay, and all that a run shows. Random programs are run with a note of the text that each value was made from.
- That a good translation isn't refused for want of room in the largest memory, with drawn messages of up to 62 parts, and examples at the limits of the stack and the memory. The rewritten code is checked against the stack's size on every run.
- Which code is reached, and which programs are refused. That's compared with a slow reading of the rules, and with runs.
- How much room sharing saves, how long it takes, and that it gives the same file each time. Drawn games are held to 5% more than the plain program.
- The catalog's format, the assembler and the emulator, that the opcodes are MACHINE.md's, and that `translate` never leaves half a file.

test/largest.sh takes programs of nearly 64 KB through every command, in a few seconds.
