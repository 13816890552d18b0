import ./flow
import ./samples

// The display calls are at 0006 and 0009, and the second can't be traced.
fn accept_for_sample(text: Str) -> List<Translated> {
  loaded = samples.load(`text "Hi " ask join show  load 0 show  halt`)
  accept(text, loaded, messages.find(loaded.program.code, flow.trace(loaded.program.code)))
}

fn problems_in(lines: [Str]) -> List<Text> {
  _ = accept_for_sample(lines.map(line => "{line}\n").join("")) catch Rejected(e) {
    return e.problems.map(problem => "{problem.line}: {problem.reason}")
  }

  []
}

test "an entry is matched to its message, and put in Latin-1" {
  accepted = accept_for_sample(`msgctxt "0006" msgid "Hi {1}" msgstr "¡{1}!"`)
  expect accepted.size == 1 and accepted[0].message.index == 3
  expect accepted[0].translation.pieces == [:words([0xA1]), :blank(1), :words(['!'])]
}

test "the header, an empty translation and a fuzzy one are passed over" {
  expect accept_for_sample(
    each(
      `msgid "" msgstr "Last-Translator: Łukasz"`,
      `msgctxt "0006" msgid "Hi {1}" msgstr ""`,
      "#, fuzzy\nmsgctxt \"0006\" msgid \"Hi \{1}\" msgstr \"Hola\"",
    )
  ).is_empty()
}

test "every entry that doesn't match the program is reported" {
  expect problems_in([
    `msgid "Hi {1}" msgstr "Hola {1}"`,
    `msgctxt "0005" msgid "Hi {1}" msgstr "Hola {1}"`,
    `msgctxt "0009" msgid "{1}" msgstr "Hola {1}"`,
    `msgctxt "0006" msgid "Bye {1}" msgstr "Adiós {1}"`,
    `msgctxt "6" msgid "Hi {1}" msgstr "Hola {1}"`,
  ])
    == [
      "1: msgctxt isn't the address of one of the program's messages",
      "2: msgctxt isn't the address of one of the program's messages",
      "3: this message can't be traced, so it can't be translated",
      "4: msgid isn't the message that the program has at this address",
      "5: this message has already been translated",
    ]
}

test "an entry with an address and no msgid isn't taken for the header" {
  expect problems_in([`msgctxt "0006" msgid "" msgstr "Hola {1}"`])
    == ["1: msgid isn't the message that the program has at this address"]
}

fn problem_with(translation: Str) -> Text {
  problems_in([`msgctxt "0006" msgid "Hi {1}" msgstr` + " \"{translation}\""]).join("|")
}

test problem_with {
  `Hola`                     => `1: the blank {1} is missing`
  `{}`                       => `1: the blank {1} is missing`
  `{1}{}`                    => `1: a brace has to be doubled, unless it's part of a blank such as {1}`
  `{1} {1}`                  => `1: the blank {1} is used more than once`
  `{1} {2}`                  => `1: the message has no blank {2}`
  `{1} }`                    => `1: a brace has to be doubled, unless it's part of a blank such as {1}`
  `“{1}”`                    => "1: the machine has no character “ (U+201C)"
  `{1}\`                     => "1: the string has no closing quote"
  `{1}` + "a".repeat(65_535) => ""
  `{1}` + "a".repeat(65_536) => "1: the translation is longer than the machine's longest string"
}

// GNU gettext writes a bell as \a, and with --escape it writes each byte of ¡ in octal.
test "a catalog that gettext has rewritten has the same words" {
  accepted = accept_for_sample(`msgctxt "0006" msgid "Hi {1}" msgstr "\302\241{1}"`)
  expect accepted[0].translation.pieces == [:words([0xA1]), :blank(1)]
  expect problem_with(`{1}\a\b\v\f`) == ""
}
