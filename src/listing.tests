import ./samples

// Leaves out the lines that every catalog has.
fn listing_of(code: Str) -> Text {
  samples.Game(code).listed().trim_prefix(advice).replace(heading, "")
}

test "the words that stay come first, then the entries, and then what's left alone" {
  listing = listing_of("""
    load 3 show
    text "Say \\"" ask join text "\\" to " join call f 0 join show
    ask text "yes" equal text "SAVE" read_file halt
    show
    f: load 0 ret
    """)

  expect listing == """
    # These stay as they are wherever they're compared or name a file:
    #   "yes"
    #   "SAVE"

    #. \{1} is a line that the player types
    #. \{2} is the result of the routine at 0021
    msgctxt "0013"
    msgid "Say \\"\{1}\\" to \{2}"
    msgstr ""

    # The message at 0002 is left alone, as it only shows values that come from elsewhere.
    #   "\{1}"
    #   \{1} is variable 3

    # The message at 0020 is left alone, as no path leads to it.

    """
}

test "a string that's joined for other code too is a fragment" {
  expect listing_of(`text "Hi " ask join dup store 0 text "!" join show halt`) == """

    #. A fragment for 000e
    #. \{1} is a line that the player types
    msgctxt "0005"
    msgid "Hi \{1}"
    msgstr ""

    #. \{1} is the string that's joined at 0005
    msgctxt "000e"
    msgid "\{1}!"
    msgstr ""

    """
}

test "both sides of a comparison stay, and a file's name, but not what's saved" {
  expect listing_of(`text "y" text "n" equal  text "GAME" text "Level 1" write_file  halt`) == """
    # These stay as they are wherever they're compared or name a file:
    #   "y"
    #   "n"
    #   "GAME"

    """
}

test "a fragment's note names the lowest five messages that it's for" {
  (count, note) = each(
    (1, "0008"),
    (5, "0008, 000b, 000e, 0011, 0014"),
    (6, "0008, 000b, 000e, 0011, 0014 and others"),
    (9, "0008, 000b, 000e, 0011, 0014 and others"),
  )
  expect listing_of(`text "lamp" store 0 ` + "load 0 show ".repeat(count) + "halt")
    .starts_with("\n#. A fragment for {note}\nmsgctxt \"0000\"\nmsgid \"lamp\"\n")
}

test "a fragment that's left alone stands among the messages that are" {
  expect listing_of(`load 0 show  text "go" dup store 0 ask equal show  halt`) == """
    # These stay as they are wherever they're compared or name a file:
    #   "go"

    # The message at 0002 is left alone, as it only shows values that come from elsewhere.
    #   "\{1}"
    #   \{1} is variable 0

    # The fragment at 0003 is left alone, as it may be compared or saved, or name a file.
    #   "go"

    # The message at 000c is left alone, as it only shows values that come from elsewhere.
    #   "\{1}"
    #   \{1} is a number

    """
}

fn note_for(blank: Str) -> Text {
  listing = listing_of("ask call f 1 halt  f: {blank} text \"!\" join show halt")
  notes = listing.lines().filter_map(line => line.strip_prefix(`#. {1} is `))
  notes[notes.size - 1]
}

test note_for {
  ""                                         => "an argument of this routine"
  "read_file"                                => "what a file holds"
  "number 1 add"                             => "a number"
  "ask join dup store 0"                     => "the string that's joined at 0007"
  "jump_unless a ask jump b  a: load 0  b: " => "one of several values"
}

test "words stay however they get to a comparison or a file's name" {
  expect listing_of(
    each(
      `text "take" store 1  ask load 1 equal halt`,
      `text "take" call is 1 halt  is: ask equal ret`,
      `call word 0 ask equal halt  word: text "take" ret`,
      `text "take" ask join read_file halt`,
      `ask load 0 jump_unless b drop text "take"  b: ask equal halt`,
      `number 1 text "take" write_file  number 1 read_file ask equal halt`,
    )
  ) == """
    # These stay as they are wherever they're compared or name a file:
    #   "take"

    """
}

test "words that only go near a comparison don't stay" {
  expect not listing_of(
    each(
      `text "Hi" store 0  load 1 ask equal halt`,
      `text "Hi" ask call f 2 halt  f: ask equal ret`,
      `text "Hi" call f 1  ask call g 1 halt  f: ret  g: ask equal ret`,
      `call f 0  call g 0 ask equal halt  f: text "Hi" ret  g: ask ret`,
      `text "Hi" call f 1 ask equal halt  f: ask ret`,
      `halt text "Hi" ask equal`,
      `call g 0  call f 0 ask equal halt  f: ask jump_unless a ask ret  a: call h 0  g: text "Hi" ret  h: halt`,
    )
  ).contains("Hi")
}

test "a control character's escapes are UTF-8, like the rest of the catalog" {
  expect listing_of(`text "\2332J" show halt`).contains(`msgid "\302\2332J"`)
}

test "every character of a message reads back from the catalog" {
  byte = each(0..256)
  listing = listing_of("text \"\\{byte.to_radix(8, 3)}7\" show halt")
  expect po.parse(listing)[0].source == Text.from_latin1(template.write([:words([u8(byte), '7'])]))
}
