// Finds the *words that stay*: the text that a program may compare, or name a file with. The
// catalog lists it, so that a translator doesn't tell the player to type a word that won't be
// understood.
//
// The player never has to type a value that's only saved, so that doesn't count here. It does in
// fragments.stet, which leaves such a fragment alone.
import ./flow { Flow, Value }
import ./instruction { Instruction, Span }
import ./places { Routes }

// The spans are in the order of the code. There may be more than any run compares.
pub fn find(code: [Instruction], traced: Flow) -> List<Span> {
  var keys = List<Value>()
  for index, each in code {
    operands = traced.operands[index] else continue
    if each == :plain(:equal) { keys.extend(operands) }
    if each is :plain(:read_file | :write_file) { keys.push(operands[0]) }
  }

  reached = Routes(code, traced).feeding(keys, code, traced)
  var spans = List<Span>()
  for index, each in code {
    if each is :text(span) and span.size > 0 and reached.has(:value(:made(index))) {
      spans.push(span)
    }
  }

  spans
}
