import ./samples { Game }

// The display calls are at 0006 and 0009, and the second is left alone.
fn accept_for_sample(text: Str) -> List<Translated> {
  game = Game(`text "Hi " ask join show  load 0 show  halt`)
  accept(text, game.loaded, game.found)
}

fn problems_in(lines: [Str]) -> List<Text> {
  _ = accept_for_sample(lines.map(line => "{line}\n").join("")) catch Rejected(e) {
    return e.problems.map(problem => "{problem.line}: {problem.reason}")
  }

  []
}

test "an entry is matched to its message, and put in Latin-1" {
  accepted = accept_for_sample(`msgctxt "0006" msgid "Hi {1}" msgstr "¡{1}!"`)
  expect accepted.size == 1 and accepted[0].message.index == 3
  expect accepted[0].translation.pieces == [:words([0xA1]), :blank(1), :words(['!'])]
}

test "the heading, an empty translation and a fuzzy one are passed over" {
  expect accept_for_sample(
    each(
      `msgid "" msgstr "Last-Translator: Łukasz"`,
      `msgctxt "0006" msgid "Hi {1}" msgstr ""`,
      "#, fuzzy\nmsgctxt \"0006\" msgid \"Hi \{1}\" msgstr \"Hola\"",
    )
  ).is_empty()
}

test "every entry that doesn't match the program is reported" {
  expect problems_in([
    `msgctxt "" msgid "Hi {1}" msgstr "Hola {1}"`,
    `msgctxt "0005" msgid "Hi {1}" msgstr "Hola {1}"`,
    `msgctxt "0009" msgid "{1}" msgstr "Hola {1}"`,
    `msgctxt "0006" msgid "Bye {1}" msgstr "Adiós {1}"`,
    `msgctxt "6" msgid "Hi {1}" msgstr "Hola {1}"`,
  ])
    == [
      "1: msgctxt isn't the address of one of the program's messages",
      "2: msgctxt isn't the address of one of the program's messages",
      "3: this message can't be traced, so it can't be translated",
      "4: msgid isn't the message that the program has at this address",
      "5: this message has already been translated",
    ]
}

test "an entry with an address and no msgid isn't taken for the heading" {
  expect problems_in([`msgctxt "0006" msgid "" msgstr "Hola {1}"`])
    == ["1: msgid isn't the message that the program has at this address"]
}

fn problem_with(translation: Str) -> Text {
  problems_in([`msgctxt "0006" msgid "Hi {1}" msgstr` + " \"{translation}\""]).join("|")
}

test problem_with {
  `Hola`                     => `1: the blank {1} is missing`
  `{}`                       => `1: the blank {1} is missing`
  `{1}{}`                    => `1: a brace has to be doubled, unless it's part of a blank such as {1}`
  `{1} {1}`                  => `1: the blank {1} is used more than once`
  `{1} {2}`                  => `1: the message has no blank {2}`
  `{1} }`                    => `1: a brace has to be doubled, unless it's part of a blank such as {1}`
  `“{1}”`                    => "1: the machine has no character “ (U+201C)"
  `{1}\`                     => "1: the string has no closing quote"
  `{1}` + "a".repeat(65_535) => ""
  `{1}` + "a".repeat(65_536) => "1: the translation is longer than the machine's longest string"
}

// GNU gettext writes a bell as \a, and with --escape it writes each byte of ¡ in octal.
test "a catalog that gettext has rewritten has the same words" {
  accepted = accept_for_sample(`msgctxt "0006" msgid "Hi {1}" msgstr "\302\241{1}"`)
  expect accepted[0].translation.pieces == [:words([0xA1]), :blank(1)]
  expect problem_with(`{1}\a\b\v\f`) == ""
}

// "key" is shown at 0004, is a fragment at 0005, and is a password at 000b, as "plugh" is at 0011.
// The fragment at 0017 is empty. The one at 0023 is just a blank, as the last message is.
const keys = """
  text "key" show
  text "key" store 0  text "key" store 1  text "plugh" store 1  text "" store 0
  text "" load 0 join store 0
  text "\{1} " load 1 join show
  load 0 show
  load 1 ask equal drop  halt
  """

// Returns each translation by its address, or else each problem by its line.
fn outcome_for_keys(lines: [Str]) -> List<Text> {
  game = Game(keys)
  accepted = accept(lines.join("\n"), game.loaded, game.found) catch Rejected(e) {
    return e.problems.map(problem => "{problem.line}: {problem.reason}")
  }

  accepted.map(each => {
    wording = Text.from_latin1(template.write(each.translation.pieces))
    "{game.loaded.addresses[each.message.index].hex(4)} {wording}"
  })
}

test "a general entry passes over what's left alone" {
  expect outcome_for_keys([`msgid "key" msgstr "llave"`]) == ["0004 llave", "0005 llave"]
  expect outcome_for_keys([`msgid "{1}" msgstr "«{1}»"`]) == [`0023 «{1}»`]
}

test "a general entry is refused if all that have its template are left alone" {
  expect outcome_for_keys([`msgid "plugh" msgstr "ábrete"`])
    == ["1: this fragment may be compared or saved, or name a file, so it can't be translated"]
  expect problems_in([`msgid "{1}" msgstr "«{1}»"`])
    == ["1: this message can't be traced, so it can't be translated"]
}

test "a general entry has to match a whole template exactly" {
  expect outcome_for_keys([`msgid "{{1}} {1}" msgstr "{1}"`]) == [`002d {1}`]
  msgid = each("Key", "key ", " key", "ke", `{1} {1}`, `{{1}} {01}`, `{{1}} `, `{}`)
  expect outcome_for_keys(["msgid \"{msgid}\" msgstr \"x\""])
    == ["1: msgid isn't the whole of any of the program's messages or fragments"]
}

test "the heading doesn't translate an empty fragment, however often it comes" {
  expect outcome_for_keys([`msgid "" msgstr "uno"`, `msgid "" msgstr "dos"`]).is_empty()
}

test "an entry with an address wins in either order, even with the original's words" {
  (general, own) = (`msgid "key" msgstr "{}"`, `msgctxt "0005" msgid "key" msgstr "key"`)
  expect outcome_for_keys(each([general, own], [own, general])) == ["0005 key", "0004 "]
}

test "a general entry that's empty or fuzzy is neither checked nor a first translation" {
  ignored = each(
    `msgid "key" msgstr ""`,
    `msgid "slip" msgstr ""`,
    "#, fuzzy\nmsgid \"key\" msgstr \"clave \{1}\"",
    "#, fuzzy\nmsgid \"slip\" msgstr \"desliz\"",
  )
  expect outcome_for_keys([ignored, `msgid "key" msgstr "llave"`, ignored])
    == ["0004 llave", "0005 llave"]
}

test "the problems of both kinds of entry are reported in the catalog's order" {
  expect outcome_for_keys([
    `msgid "key" msgstr "“llave”"`,
    `msgctxt "0004" msgid "Key" msgstr "Llave"`,
    `msgid "key" msgstr "llave"`,
    `msgid "{1}" msgstr "{}"`,
  ])
    == [
      "1: the machine has no character “ (U+201C)",
      "2: msgid isn't the message that the program has at this address",
      "3: this msgid already has a general translation",
      `4: the blank {1} is missing`,
    ]
}
