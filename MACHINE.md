# The Tale machine
This is the bytecode that `reword` reads and writes.

A value is a signed 16-bit number, or a string of up to 65,535 Latin-1 characters. There are 256 variables, which start as 0. The program starts at address 0 with an empty stack, and each call gets a stack of its own. A stack holds 64 values, and calls nest 256 deep. Every path to an instruction has to bring the same number of values.

## A program's file
Numbers are little-endian.

| Bytes | What |
|-|-|
| 4 | `TALE` |
| 2 | The size of the machine's memory, which has to hold the code and the text |
| 2 | The size of the code |
| 2 | The size of the text |
| | The code, and then the text |

The text is one run of bytes, with no separators. Instructions name parts of it, which may overlap.

## Instructions
The top of the stack is on the right.

| Opcode | Name | Operands | Stack | What it does |
|-|-|-|-|-|
| 00 | `halt` | | | Stops the program |
| 01 | `ret` | | a → | Gives a to the caller, or stops if there's none. The rest of the stack is dropped |
| 02 | `dup` | | a → a a | |
| 03 | `drop` | | a → | |
| 04 | `add` | | a b → a+b | Arithmetic wraps, and takes only numbers |
| 05 | `subtract` | | a b → a−b | |
| 06 | `multiply` | | a b → a×b | |
| 07 | `less` | | a b → 1 or 0 | Compares numbers |
| 08 | `equal` | | a b → 1 or 0 | Compares any values. A string never equals a number |
| 09 | `join` | | a b → ab | Joins strings. Here and below, a number stands for its decimal digits |
| 0A | `show` | | a → | The display call. It shows a, and ends the line |
| 0B | `ask` | | → a | Reads a line that the player types |
| 0C | `read_file` | | name → a | Gives the value that was saved, or an empty string |
| 0D | `write_file` | | name a → | Saves a |
| 10 | `number` | value (2) | → value | |
| 11 | `text` | offset (2), size (1) | → string | Pushes that part of the text |
| 12 | `load` | variable (1) | → a | |
| 13 | `store` | variable (1) | a → | |
| 14 | `roll` | depth (1) | a … → … a | Moves the value that has `depth` others above it to the top |
| 15 | `roll 1` | | a b → b a | A shorter form |
| 20 | `jump` | distance (1) | | A near jump. The distance is signed, and counts from the next instruction |
| 21 | `jump_unless` | distance (1) | a → | Jumps if the number a is 0 |
| 22 | `jump` | address (2) | | A far jump |
| 23 | `jump_unless` | address (2) | a → | |
| 24 | `call` | address (2), count (1) | arguments → a | Moves `count` values to the routine's stack |

## Assembly
A source file is UTF-8. It begins with `memory` and a size, and then has instructions by their names, with any spacing. `name:` labels the next instruction, and `;` starts a comment. A string may use `\"`, `\\`, `\n`, `\r`, `\t`, and three octal digits as in `\033`.

    memory 100
    again:
      text "Hello, "  ask  join  show
      jump again
