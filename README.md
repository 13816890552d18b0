# reword
Recovers whole messages from bytecode that joins them out of scraps, and rewrites the code to show translations. MACHINE.md describes the bytecode.
