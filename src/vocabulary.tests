test "words are split at any space, and a byte-order mark is dropped" {
  vocabulary = Vocabulary.parse("\u{feff}one two\r\n\n\tthree\u{a0}four\u{2028}one", 42)
  expect vocabulary.words == ["one", "two", "three", "four", "one"]
}

test "a word may have punctuation that doesn't end a sentence" {
  word = each("don't", "3.14", "goin'", "well-known", "U.S", "a/", "-", "\"so\"", "a@")
  expect Vocabulary.parse(word, 42).words == [word]
}

test "a list needs a word" {
  expect Vocabulary.parse(each("", " \n", "\u{feff}"), 42) fails :no_words
}

test "a word can't look like the end of a sentence" {
  word = each("Mr.", "what?", "no!", "(no!)", "so.\"", "well…", "はい。", "हाँ।", "?")
  expect Vocabulary.parse("fine\n{word}", 42) fails :bad_word(2, _, :ends_sentence)
}

test "every kind of line break ends a word" {
  line_break = each("\n", "\r", "\u{b}", "\u{c}", "\u{85}", "\u{2028}", "\u{2029}")
  expect Vocabulary.parse("{line_break}a{line_break}b{line_break}", 42).words == ["a", "b"]
}

test "a word can't break the file's format" {
  expect Vocabulary.parse("a-->b", 42) fails :bad_word(1, "a-->b", :timing_arrow)
  expect Vocabulary.parse(each("a\u{0}", "\u{1b}[m", "a\u{7f}", "\u{9b}m"), 42) fails :bad_word(
    1,
    _,
    :control_character,
  )
}

test "a word has to leave room for a punctuation mark" {
  expect Vocabulary.parse("déjà", 5).words == ["déjà"]
  expect Vocabulary.parse("déjà", 4) fails :bad_word(1, "déjà", :too_long)
}

test "the built-in words suit lines of 11 characters" { _ = Vocabulary.parse(built_in, 11) }

test "every word gets drawn" {
  vocabulary = Vocabulary.parse("a b c", 42)
  var rng = random.new(1), drawn = Set<Text>()
  for _ in 0..50 { drawn.add(vocabulary.draw(edit rng)) }
  expect drawn.keys().sorted() == ["a", "b", "c"]
}
