# Notes

## Open questions about the spec
- **Which bytecode?** SPEC.md calls it invented and doesn't define it, so this project does, in MACHINE.md. The commands `assemble`, `dump` and `run` are there so that a program can be made, read and tried.
- **What if the words are chosen by a branch,** as in `"coin" + (n == 1 ? "" : "s")`? No one template is complete, so the message counts as one that can't be traced.
- **What if a blank holds English,** from a variable or a routine? Text isn't followed through those. The catalog says where each blank comes from, and its value is shown as it is.

## Rules that must always hold
1. Each blank appears exactly once in a translation that's accepted.
2. A translated message shows the translator's words, with the right value in each blank.
3. The translated program does all else as before: it calculates the same values in the same order, and every jump and call lands where it did.
4. Text that's compared, or names a file, keeps its original bytes there.
5. Every display call is listed, and one that can't be traced or has no translation shows what it always did.
6. A program that's written fits the original machine's memory. If it wouldn't, nothing is written.
7. The original program and the translators' catalog are never overwritten.
