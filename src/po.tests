test "an entry may have comments, split strings and Windows line endings" {
  expect parse("# note\r\nmsgctxt \"7\"\r\nmsgid \"\"\r\n\"a \"\r\n\"b\"\r\nmsgstr \"# c\"\r\n")
    == [Entry { offset: 8, context: "7", source: "a b", translation: "# c", is_fuzzy: false }]
}

test "a fuzzy flag belongs to the next entry alone" {
  entries = parse("""
    #, c-format, fuzzy
    msgid "a" msgstr ""
    msgid "b" msgstr ""
    #, fuzzy
    #~ msgid "obsolete"
    msgid "c" msgstr ""
    """)

  expect entries.map(entry => entry.is_fuzzy) == [true, false, false]
}

test "a malformed entry is refused, with its line" {
  expect parse(
    each(
      "\nmsgstr \"a\"",
      "msgid \"a\"\nmsgid_plural \"b\"",
      "msgid \"a\"\nmsgstr b",
      "msgid \"a\"\nmsgstr \"b\nc\"",
      "msgid \"a\"\nmsgstr \"say \"b\"\"",
    )
  ) fails scan.ParseError { line: 2, .. }
}
