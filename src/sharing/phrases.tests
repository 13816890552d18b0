fn phrases_of(strings: [(Str, Int)], search: Search = Search {}) -> List<(Text, Int)> {
  use_counts = Map.of(strings, ((words, count)) => (copy words.bytes, count))
  cut(use_counts, [search])[0].use_counts.map((phrase, count) => (Text.from_latin1(phrase), count))
}

// "You can see the brass " repeats too, but would leave the things in pieces.
test "strings are cut where their phrases meet" {
  var strings = List<Text>()
  for verb in ["You can see ", "Nobody has ", "Go and look for "] {
    for thing in [
      "the brass lamp, which is lit",
      "the brass key, which is bent",
      "a cup of cold tea!",
    ] {
      strings.push("{verb}{thing}")
    }
  }

  expect phrases_of(strings.map(words => (words[..], 1))).map(phrase => phrase.1)
    == [3, 3, 3, 3, 3, 3]
}

test "a string that many places push isn't cut to save a little" {
  expect phrases_of([("123456789abc!", 1), ("123456789abc?", 1), ("123456789abc.", 9)])
    == [("123456789abc", 2), ("!", 1), ("?", 1), ("123456789abc.", 9)]
}

test "words that could be in either of two phrases go to the one that the search comes to first" {
  var strings = List<Text>()
  for person in ["Ana, who owns the inn", "Bo the miller's boy", "Cy from up north"] {
    for act in ["waved and walked on", "left before sunrise", "got nothing to eat"] {
      strings.push("{person} has {act}")
    }
  }

  counted = strings.map(words => (words[..], 1))
  expect phrases_of(counted).has(("Cy from up north has ", 3))
  expect phrases_of(counted, Search { is_backward: true }).has((" has got nothing to eat", 3))
}
