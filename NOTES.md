# Notes

## Open questions about the spec
- **Does the 5% bound cover a blank that a branch chooses, or a routine's argument?** It's met where a message's blanks are calculated in the straight code before its display call. Otherwise they're still rolled into place, which takes a byte or two each. Drawn games in which a branch chose every blank took up to 9% more than the plain program.

## Rules that must always hold
1. Each blank appears exactly once in a translation that's accepted.
2. However its text is shared, a translated message shows exactly the translator's words, with the right value in each blank.
3. The translated program does all else as before: it calculates the same values in the same order, and every jump and call lands where it did.
4. Text that's compared, or names a file, keeps its original bytes there.
5. Every display call is listed, and one that can't be traced or has no translation shows what it always did.
6. A program that's written fits the original machine's memory. If it wouldn't, nothing is written.
7. The original program and the translators' catalog are never overwritten.
8. No call that comes back in some run is taken for one that can't.
9. A catalog that changes no message's words never makes a program larger.
10. The same program and catalog always give the same file.

## Other rules that a user would notice
- Where translations are made of recurring phrases, the result takes at most 5% more memory than the plain program that stores each phrase once and pushes it with one `text`. Other text never takes more than if each string only reused what it could of those before it.
- An ordinary game of nearly 64 KB is translated within two seconds. A catalog with megabytes of words takes longer, up to two minutes if they're all one character. One with over 4.2 MB can't fit, and isn't searched for phrases.
- A message that's translated to its own words counts as translated, though its code may stay as it was.
- Each display call has its own entry, even if another has the same words, since the two may need different translations.
- Blanks are numbered in the order that the original shows them.
- A message whose words are chosen by a branch, as in `"coin" + (n == 1 ? "" : "s")`, can't be traced.
- A message isn't traced through a variable or a routine. The catalog says where each blank comes from, and its value is shown as it is, even if it holds English.
- A file's name that's joined, as in `slot + ".sav"`, is an ordinary blank. Plain text that names a file is translated where it's shown, and a name that a branch chooses leaves its message alone.
- A message also can't be traced if it has no words of its own, if no path leads to it, or if some of its words are joined into a string that other code takes too. But such a string is an ordinary blank if it names a file.
- The catalog's list of words that stay has all the text that may reach a comparison or a file's name, even through a join, a branch, a variable, a routine or a file. It can have more than any run compares, as when a variable is used for two things.
- An entry is refused if its msgid isn't what the program has at its address, as when the catalog was made for another version.
- A translation has to be in Latin-1. Combining accents are composed first, and other characters, such as curly quotes, are refused and not replaced.
- A catalog's escapes are gettext's, so an octal or a hex one is a byte of UTF-8, where in assembly it's a character. gettext's own tools can't keep a message that has the character 0 or 4, so such a catalog has to be edited as plain text.
- The stack has to have room for all of a translated message's blanks at once, and for any of its text that other code takes too. If they'd overfill it, which takes some 60 of them, the catalog is refused with the address.
- A translation changes a message's length, so one that's near the machine's longest string may pass it as the program runs, which stops the program.
- A program may rely on a call never coming back. A call can come back only if a path leads from its routine's start to a `ret`, going both ways at each branch, and past another call only if that one can come back. No path goes on past a call that can't, and it needs no room on the stack for a result.
- An entry that translates a message which no path leads to is refused, even if an older catalog listed it.
- `list` and `translate` refuse a program whose reachable code breaks the stack's rules in MACHINE.md, or runs past its end.
- A dump doesn't say which text overlaps. So that of a translated program may need more memory when it's assembled again.
- `run` keeps a program's files in memory, and ends when its input does. It shows a tab as a space, and any other control character but a line break as U+FFFD.
