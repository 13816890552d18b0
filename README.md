# reword
Old programs build their sentences from scraps, as in `"You are in " + name + "'s cellar."`, which can't be translated one by one. `reword` traces the joins that lead to each display call in a program's bytecode, and lists whole messages with numbered blanks. Given translations, it rewrites the code in the new word order, repairs the jumps, and stores repeated text once to stay within the machine's memory. MACHINE.md describes the bytecode.

## Try it

    stet build -o tmp/reword
    tmp/reword assemble demo/cellar.tasm -o tmp/cellar.tale
    tmp/reword list tmp/cellar.tale > tmp/new.po
    tmp/reword translate tmp/cellar.tale demo/es.po -o tmp/sotano.tale
    printf 'Inés\ntake\nopen\nquit\n' | tmp/reword run tmp/sotano.tale

`list` prints a catalog, which is a gettext PO file in UTF-8. demo/es.po is one that's been filled in:

    #. {1} is the result of the routine at 00d7
    #. {2} is variable 0
    #. {3} is variable 2
    msgctxt "004c"
    msgid "On turn {1}, {2} has {3} gold coins."
    msgstr "{2} tiene {3} monedas de oro en el turno {1}."

Use each blank exactly once, and write a brace twice. An entry that's empty or marked fuzzy keeps its original words. The catalog ends with the messages that can't be traced, and the words that stay as they are because the program compares them or names a file with them.

`translate` reports each faulty entry by its line, or how many bytes too large the program would be, and then writes nothing. `run` plays a program, and `dump` prints its instructions. The exit code is 1 if what a file holds is refused, and 2 for a wrong command line or a file that can't be read or written.

## What's proved
- An accepted translation has each of its message's blanks exactly once, and no others, and the test of the blanks refuses no translation that does. Reading the catalog's text is only tested.
- The rewritten code has the original's calculations, calls, jumps, input and output, in the same order, and each jump and call lands between the same two of them. That leaves out `text`, `join`, `roll` and `drop`, so that each calculation still gets the same operands is only tested.
- The new code before a display call joins the text and the stack slots that it's given in exactly the order that's asked for, and touches nothing below them. Which slot holds which blank is only tested.
- Each instruction that's written reads back the same from its address, with its target's address. Whether a near jump reaches is checked at run time.
- A translated program keeps the original's memory size, and isn't encoded unless it fits.
- The shared text spells each translation's words exactly. Each repeat that the search proposes is checked on every call.
- The tracer returns a message for every display call, and no file can crash the decoder.

## What's only tested
- That templates are right, that text which is compared or names a file keeps its bytes, and that other messages show what they did. Besides examples, thousands of tangled random programs are translated, run beside their originals and compared at each input and output.
- How much room sharing saves. It's a greedy search, so it may miss the smallest result.
- The catalog's format, the assembler and the emulator, and that `translate` never overwrites an input or leaves half a file.

The rewritten code is checked against the stack's size on every run. test/largest.sh takes programs of nearly 64 KB through every command, in well under a second.
