# Notes

## Open questions about the spec
None.

## Rules that must always hold
1. Each blank appears exactly once in a translation that's accepted.
2. However its text is shared, a translated message or fragment has exactly the translator's words, with the right value in each blank.
3. Translating changes only what's shown. The program calculates the same values in the same order, every jump and call lands where it did, and every comparison, file name and saved value has its original bytes.
4. The catalog has every display call, and any of the program's own words that a run can show, in an entry or as left alone. Whatever is left alone or has no translation keeps its own words.
5. A program that's written fits the original machine's memory. If it wouldn't, nothing is written.
6. The original program and the translators' catalog are never overwritten.
7. No call that comes back in some run is taken for one that can't.
8. A catalog that changes no words never makes a program larger.
9. The same program and catalog always give the same file.
10. The program plays just as if a general entry's translation had been written out at each address that it translates.
11. Translations made of recurring phrases take at most 5% more memory than by hand, apart from the exceptions that README.md states.
12. A fuzzy entry never changes the game. An entry is *fuzzy* if one of its comments starts with `#,` or `#!` and has the flag `fuzzy`, set off by commas or white space. An obsolete (`#~`) entry keeps its flags to itself. A comment ends with its line, even after a backslash, though gettext would continue it.

## Other rules that a user would notice

### Messages
- Each display call has its own entry, even if another has the same words, since the two may need different translations. Its blanks are numbered in the order that the original shows them.
- A message is left alone if no path leads to it, or if it has no words of its own and fewer than two blanks.
- A program may rely on a call never coming back. A call can come back only if a path leads from its routine's start to a `ret`, going both ways at each branch, and past another call only if that one can come back. No path goes on past a call that can't, and it needs no room on the stack for a result.
- `list` and `translate` refuse a program whose reachable code breaks the stack's rules in MACHINE.md, or runs past its end.

### Fragments
- A *fragment* is a string, even an empty one, that a reachable `text` or `join` makes, and that's stored in a variable, passed to a routine, returned, saved, or chosen by a branch or a loop. So is a joined string that several places take, and a `dup` counts as one. Its address is that instruction's, and its template is traced as a message's is.
- What's stored is taken to reach every load of that variable, an argument its routine, a result every call of its routine, and what's saved every read of a file.
- A fragment is listed, among the messages by address, if it may be the value of a blank in a message or a listed fragment, even one that's left alone. Its first note names the lowest five of those, which may include itself, and then says "and others" if there are more. `list` and `translate` only print their count of fragments if any are listed.
- A listed fragment has an entry, even if it has no words, unless any copy of it, alone or inside another string, may be compared, be saved, or name a file. Only `equal` compares strings, since `less` stops the program whatever their words are.
- A translated fragment fills its blanks even in an untranslated message. It's still a string if its translation is just a blank that holds a number.
- Where one `text` is both a fragment and another entry's own words, each follows its own entry. So plain text that names a file is translated where it's a message's own words, but not where it fills a blank.
- The catalog's list of words that stay has all the text that may reach a comparison or a file's name, by those same routes or through a join. It can have more than any run compares, as when a variable is used for two things.

### Entries
- An entry is refused if what's at its address is left alone, or doesn't have its msgid, as when the catalog was made for another version.
- `{}` is allowed in any entry without blanks. A translation to the original's own words counts as translated, though its code may stay as it was.
- A general entry is checked as any other is, even if every place has a translation of its own, and a mistake is reported once, at its line. One that's empty or fuzzy is ignored, so it isn't the first for its msgid. Each place that it translates is counted, and those that it passes over aren't named. It may take a little more or less memory than its written-out form.
- A translation has to be in Latin-1. Combining accents are composed first, and other characters, such as curly quotes, are refused and not replaced.
- A catalog's escapes are gettext's, so an octal or a hex one is a byte of UTF-8, where in assembly it's a character. gettext's own tools can't keep a message that has the character 0 or 4, so such a catalog has to be edited as plain text.

### Memory, time and the machine's limits
- Where the translated phrases can't simply take the places of the original's, as when blanks change places, *by hand* means the plain program that stores each phrase once, pushes it with one `text`, and has a `roll` for each blank that's out of order.
- Fragments and messages share text. The original's words are freed once translations have replaced them in every place that they go.
- An ordinary game of nearly 64 KB is translated within two seconds. A catalog with megabytes of words takes longer, up to two minutes if they're all one character. One with over 4.2 MB can't fit, and isn't searched for phrases. A general entry's words take time for each place that they go, so the longest string in 13,000 places takes some 15 seconds and 1 GB to be refused.
- A translation changes a message's or a fragment's length, so one that's near the machine's longest string may pass it as the program runs, which stops the program.

### The other commands
- A dump doesn't say which text overlaps. So that of a translated program may need more memory when it's assembled again.
- `run` keeps a program's files in memory, and ends when its input does. It shows a tab as a space, and any other control character but a line break as U+FFFD.
