import ./samples

const every_form = """
  memory 65535
  0000: number -5
  0003: text "año\\n"
  0007: load 1
  0009: store 2
  000b: roll 1
  000c: roll 2
  000e: jump_unless 0003
  0010: call 0016 2
  0014: jump 0000
  0016: ret

  """

test "a dump assembles to the same program" {
  expect dump(program.decode(program.encode(parse(every_form)))) == every_form
}

test "instructions may share a line, and equal strings share their bytes" {
  loaded = samples.load(`again: text "a;b" text "a;b" ; a comment`)
  expect loaded.program.code.size == 2 and loaded.program.text == "a;b".bytes
}

fn mistake(code: Str) -> Text {
  _ = parse("memory 99\n{code}") catch e { return "{e.line}: {e.message}" }
  "accepted"
}

test mistake {
  "leap"                       => "2: expected an instruction"
  ": halt"                     => "2: expected an instruction"
  "halt\nload 256"             => "3: expected a number from 0 to 255"
  "number 32768"               => "2: expected a number from -32768 to 32767"
  "a: halt a: halt"            => "2: there's already a label a"
  "jump away"                  => "2: no instruction has the label away"
  "jump end end:"              => "2: no instruction has the label end"
  `text "€"`                   => "2: the machine has no character € (U+20AC)"
  "text \"{"a".repeat(256)}\"" => "2: a text has at most 255 characters"
}
