import ./samples

fn listing_of(code: Str) -> Text {
  loaded = samples.load(code)
  traced = flow.trace(loaded.program.code)
  write(loaded, traced, messages.find(loaded.program.code, traced)).trim_prefix(header)
}

test "traced messages come first, then the others, and then the words that stay" {
  listing = listing_of("""
    load 3 show
    text "Say \\"" ask join text "\\" to " join call f 0 join show
    ask text "yes" equal text "SAVE" read_file halt
    show
    f: load 0 ret
    """)

  expect listing == """

    #. \{1} is a line that the player types
    #. \{2} is the result of the routine at 0021
    msgctxt "0013"
    msgid "Say \\"\{1}\\" to \{2}"
    msgstr ""

    # The message at 0002 is left alone, as it only shows values that come from elsewhere.
    #   "\{1}"
    #   \{1} is variable 3

    # The message at 0020 is left alone, as no path leads to it.

    # These stay as they are wherever they're compared or name a file:
    #   "yes"
    #   "SAVE"

    """
}
