import ./samples

fn shown(code: Str) -> Text { samples.play(samples.load(code).program, ["Ann"]).join("|") }

test shown {
  `text "Hi, " ask join show halt`                                    => "Hi, Ann"
  `number 1 number -2 join show halt`                                 => "1-2"
  `number 7 number 2 subtract number 3 multiply show halt`            => "15"
  `number 32767 number 1 add show halt`                               => "-32768"
  `number 1 number 2 less show number 2 dup less show halt`           => "1|0"
  `ask text "Ann" equal show number 1 text "1" equal show halt`       => "1|0"
  `number 1 number 2 number 3 roll 2 show show show halt`             => "1|3|2"
  `number 1 number 2 drop store 9 load 9 show load 8 show halt`       => "1|0"
  `number 0 jump_unless end text "no" show end: text "yes" show halt` => "yes"
  `text "f" number 4 write_file text "f" read_file show halt`         => "4"
  `text "f" read_file show halt`                                      => ""
}

test "a routine has its own stack, and returns only its top value" {
  expect shown(`number 1 number 2 number 3 call f 2 show show halt  f: ret`) == "3|1"
  expect shown(`number 1 call f 0 halt  f: ret`) fails machine.Fault.stack_empty
}

test "calls nest 256 deep, and no more" {
  nested =
    "f: load 0 number 1 subtract dup store 0 jump_unless end  call f 0 ret  end: number 7 ret"
  expect shown("number 256 store 0 call f 0 show halt {nested}") == "7"
  expect shown("number 257 store 0 call f 0 show halt {nested}") fails machine.Fault.calls_too_deep
}

test "a program that breaks the machine's rules is stopped" {
  expect shown(`number 1`) fails machine.Fault.ran_off_end
  expect shown(`number 1 roll 1`) fails machine.Fault.stack_empty
  expect shown(`number 1 a: call a 2`) fails machine.Fault.stack_empty
  expect shown(`a: number 1 jump a`) fails machine.Fault.stack_full
  expect shown(`a: call a 0`) fails machine.Fault.calls_too_deep
  expect shown(`ask dup add`) fails machine.Fault.not_a_number
  expect shown(`ask a: dup join jump a`) fails machine.Fault.string_too_long
}
