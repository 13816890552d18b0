# Notes

## Open questions about the spec
None.

## Rules that must always hold
1. Each blank appears exactly once in a translation that's accepted.
2. However its text is shared, a translated message or fragment has exactly the translator's words, with the right value in each blank.
3. The translated program does all else as before: it calculates the same values in the same order, and every jump and call lands where it did.
4. Text that's compared, or names a file, keeps its original bytes there.
5. Every display call is listed, and one that's left alone or has no translation keeps its own words.
6. A program that's written fits the original machine's memory. If it wouldn't, nothing is written.
7. The original program and the translators' catalog are never overwritten.
8. No call that comes back in some run is taken for one that can't.
9. A catalog that changes no words never makes a program larger.
10. The same program and catalog always give the same file.
11. Translating fragments changes only what's shown. Every calculation, comparison, branch, file name and saved value is as in the original.
12. Any of the program's own words that a run can show are in the catalog, in an entry or as left alone.
13. The program plays just as if a general entry's translation had been written out at each address that it translates.
14. Translations made of recurring phrases take at most 5% more memory than by hand, apart from the exceptions that README.md states.
15. An entry that gettext takes as fuzzy never changes the game.

## Other rules that a user would notice
- *By hand* is the same source with the translated phrases in place of the original's. Where that can't give the translation, as when blanks change places, it's the plain program that stores each phrase once, pushes it with one `text`, and has a `roll` for each blank that's out of order. Other text never takes more than if each string only reused what it could of those before it.
- An ordinary game of nearly 64 KB is translated within two seconds. A catalog with megabytes of words takes longer, up to two minutes if they're all one character. One with over 4.2 MB can't fit, and isn't searched for phrases. A general entry's words take time for each place that they go, so the longest string in 13,000 places takes some 15 seconds and 1 GB to be refused.
- A message or a fragment that's translated to its own words counts as translated, though its code may stay as it was.
- Each display call has its own entry, even if another has the same words, since the two may need different translations.
- Blanks are numbered in the order that the original shows them.
- A message is left alone if no path leads to it, or if it has no words of its own and fewer than two blanks.
- A *fragment* is a string, even an empty one, that a reachable `text` or `join` makes, and that's stored in a variable, passed to a routine, returned, saved, or chosen by a branch or a loop. So is a joined string that several places take, and a `dup` counts as one. Its address is that instruction's, and its template is traced as a message's is.
- What's stored is taken to reach every load of that variable, an argument its routine, a result every call of its routine, and what's saved every read of a file.
- A fragment is listed, among the messages by address, if it may be the value of a blank in a message or a listed fragment, even one that's left alone. Its first note names the lowest five of those, which may include itself, and then says "and others" if there are more.
- A fragment is left alone if any copy of it, alone or inside another string, may be compared, be saved, or name a file. Translating it is refused. Only `equal` compares strings, since `less` stops the program whatever their words are.
- Any other listed fragment has an entry, even if it has no words. That's checked and refused as a message's is.
- A translated fragment appears in every blank that it fills, even in an untranslated message. It's still a string if its translation is just a blank that holds a number.
- Where one `text` is both a fragment and another entry's own words, each follows its own entry. So plain text that names a file is translated where it's a message's own words, but not where it fills a blank.
- A translation that's just `{}` has no words at all. It's allowed in any entry without blanks.
- Fragments and messages share text. The original's words are freed once translations have replaced them in every place that they go.
- If any fragments are listed, `list` and `translate` count them on a line after the messages'.
- The catalog's list of words that stay has all the text that may reach a comparison or a file's name, even through a join, a branch, a variable, a routine or a file. It can have more than any run compares, as when a variable is used for two things.
- An entry without msgctxt is *general*. It translates each message and fragment whose whole template is exactly its msgid, and each of those counts as translated. It's ignored if it's empty or fuzzy, and one with an empty msgid is the catalog's heading, so an empty fragment needs an entry with its address.
- An entry is *fuzzy* if any line before it that starts with `#,` or `#!` has the flag `fuzzy`. Commas or white space separate the flags. An obsolete (`#~`) entry keeps its flags to itself. A comment ends with its line, even after a backslash.
- An entry with an address wins over a general one, in either order, unless it's empty or fuzzy.
- A general entry passes over whatever is left alone, since rules 4, 5 and 11 come first. So a word that's shown in one place and compared in another is only translated in the first, and the places that it passes over aren't named. It's refused if all that it matches is left alone.
- A catalog with general entries may take a little more or less memory than its written-out form.
- A general entry is checked as any other is, even if every place has a translation of its own, and a mistake is reported once, at its line. It's refused if nothing has its template, or if an earlier general entry that isn't ignored has the same msgid.
- An entry is refused if its msgid isn't what the program has at its address, as when the catalog was made for another version.
- A translation has to be in Latin-1. Combining accents are composed first, and other characters, such as curly quotes, are refused and not replaced.
- A catalog's escapes are gettext's, so an octal or a hex one is a byte of UTF-8, where in assembly it's a character. gettext's own tools can't keep a message that has the character 0 or 4, so such a catalog has to be edited as plain text.
- The stack has to have room for all of a translated message's or fragment's blanks at once, and for any of its text that other code takes too. That holds even if the blanks keep their order. If they'd overfill it, which takes some 60 of them, the catalog is refused with the address.
- A translation changes a message's or a fragment's length, so one that's near the machine's longest string may pass it as the program runs, which stops the program.
- A program may rely on a call never coming back. A call can come back only if a path leads from its routine's start to a `ret`, going both ways at each branch, and past another call only if that one can come back. No path goes on past a call that can't, and it needs no room on the stack for a result.
- An entry that translates a message which no path leads to is refused, even if an older catalog listed it.
- `list` and `translate` refuse a program whose reachable code breaks the stack's rules in MACHINE.md, or runs past its end.
- A dump doesn't say which text overlaps. So that of a translated program may need more memory when it's assembled again.
- `run` keeps a program's files in memory, and ends when its input does. It shows a tab as a space, and any other control character but a line break as U+FFFD.
