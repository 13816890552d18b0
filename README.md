# reword
Old programs build their sentences from scraps, as in `"You are in " + name + "'s cellar."`, which can't be translated one by one. `reword` traces the joins that lead to each display call in a program's bytecode, and lists whole messages with numbered blanks. Given translations, it rewrites the code in the new word order, repairs the jumps, and stores repeated text once to stay within the machine's memory. MACHINE.md describes the bytecode.

## Try it

    stet build -o tmp/reword
    tmp/reword assemble demo/cellar.tasm -o tmp/cellar.tale
    tmp/reword list tmp/cellar.tale > tmp/new.po
    tmp/reword translate tmp/cellar.tale demo/es.po -o tmp/sotano.tale
    printf 'Inés\ntake\nopen\nquit\n' | tmp/reword run tmp/sotano.tale

`list` prints a catalog, which is a gettext PO file in UTF-8. demo/es.po is one that's been filled in:

    #. {1} is the result of the routine at 00d7
    #. {2} is variable 0
    #. {3} is variable 2
    msgctxt "004c"
    msgid "On turn {1}, {2} has {3} gold coins."
    msgstr "{2} tiene {3} monedas de oro en el turno {1}."

Use each blank exactly once, and write a brace twice. An entry that's empty or marked fuzzy keeps its original words. The catalog ends with the messages that can't be traced, and the words that stay as they are because the program compares them or names a file with them.

`translate` reports each faulty entry by its line, or how many bytes too large the program would be, and then writes nothing. `run` plays a program, and `dump` prints its instructions. The exit code is 1 if what a file holds is refused, and 2 for a wrong command line or a file that can't be read or written.

## What's proved
A claim is about the calls that return, so only the decoder is proved never to crash.

- An accepted translation has each of its message's blanks exactly once, and no others, and the test of the blanks refuses no translation that does. No message is translated twice. Reading the catalog's text is only tested.
- The rewritten code has the original's calculations, calls, jumps, input and output, in the same order, and each jump and call lands between the same two of them.
- Every display call in the file is in the catalog that `list` prints, by its address, as an entry or as a message that's left alone. The rest of the catalog's text is only tested.
- The file that `translate` saves reads back as the rewritten program, and fits the original's memory. Whether a near jump reaches is checked at run time.
- `translate` only saves once the system has said that the output is neither the program nor the catalog.

The tracer works out which instruction made each operand. These are proved of what it found, and that it's true of every run is only tested:

- A template has just the words that its message joins, in order, with its blanks numbered in that order.
- At a translated display call, the message's blanks are waiting on the stack. The new code joins the translator's words, byte for byte, with each blank's own value where its number stands, and touches nothing below them. Each repeat that the search for shared text proposes is checked on every call.
- Text that's compared, or names a file, is still pushed there with its original bytes.
- The only text and joins that are removed go nowhere but into a translated message. All other text keeps its bytes, a roll moves whatever now stands for its values, and every other instruction stays, apart from its target.
- No blank of a traced message has any of the program's words joined into it or chosen for it by a branch, unless it's a file's name that's joined. Words that come from a variable, a routine or a file aren't covered.
- A message that's reached, has words of its own, and has no blank that's a joined string or is chosen by a branch, is always traced. That the tracer doesn't take a value for shared or chosen when it isn't is only tested.

The claims on the rewrite are about one instruction at a time, and src/meaning.stet has their terms. No proof runs a whole program.

## What's only tested
- That the tracer is right, and that a whole translated program does what its original does. Thousands of tangled random programs are run beside their translations, and compared at the operands of every calculation, input and output. Each operand is also checked against where the tracer said that it would come from.
- Just which messages are left alone. That's compared with a slow reading of the rules, and with programs that are written from drawn messages, whose templates and values are known beforehand.
- That the catalog lists all the words that stay. Random programs are run with a note of the text that each value was made from.
- That a good translation isn't refused for want of room in the largest memory, with drawn messages of up to 62 parts, and examples at the limits of the stack and the memory. The rewritten code is checked against the stack's size on every run.
- How much room sharing saves. It's a greedy search, so it may miss the smallest result by far, as NOTES.md says.
- The catalog's format, the assembler and the emulator, that the opcodes are MACHINE.md's, and that `translate` never leaves half a file.

test/largest.sh takes programs of nearly 64 KB through every command, in well under a second.
