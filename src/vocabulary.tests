test "words are split at any space, and a byte-order mark is dropped" {
  vocabulary = Vocabulary.parse("\u{feff}one two\r\n\n\tthree\u{a0}four\u{2028}one", 42)
  expect vocabulary.words == ["one", "two", "three", "four", "one"]
}

test "a word may have punctuation that doesn't end a sentence" {
  word = each("don't", "3.14", "goin'", "well-known", "U.S", "a/", "-", "\"so\"", "a@")
  expect Vocabulary.parse(word, 42).words == [word]
}

test "a list needs a word" {
  expect Vocabulary.parse(each("", " \n", "\u{feff}"), 42) fails :no_words
}

test "a word can't look like the end of a sentence" {
  word = each("Mr.", "what?", "no!", "(no!)", "so.\"", "well…", "はい。", "हाँ।", "?")
  expect Vocabulary.parse("fine\n{word}", 42) fails :bad_word(2, _, :ends_sentence)
}

test "every kind of line break ends a word" {
  line_break = each("\n", "\r", "\u{b}", "\u{c}", "\u{85}", "\u{2028}", "\u{2029}")
  expect Vocabulary.parse("{line_break}a{line_break}b{line_break}", 42).words == ["a", "b"]
}

table Piece       | text: Str {
  line_feed       | "\n"
  carriage_return | "\r"
  word            | "a"
  space           | " "
  byte_order_mark | "\u{feff}"
  form_feed       | "\u{c}"
  line_separator  | "\u{2028}"
}

test "a bad word's line is counted by LF, CR and CR LF, in any mix" (pieces: List<Piece>) {
  var line = 1
  for at, piece in pieces {
    follows_return = at > 0 and pieces[at - 1] is :carriage_return
    if piece is :carriage_return or (piece is :line_feed and not follows_return) { line += 1 }
  }

  before = pieces.map(piece => piece.text).join("")
  expect Vocabulary.parse("{before} Mr.\r", 1000) fails Error.bad_word(line, "Mr.", :ends_sentence)
}

// Every character that has one of these properties, as Unicode lists them.
fn chars_with(properties: [Str]) -> List<Char> {
  var found = List<Char>()
  for name in properties {
    ranges = unicode.property_ranges(name) else panic("Unicode has it")
    for range in ranges.chunks(2) {
      for code in range[0]..=range[1] { found.push(Char.of(u32(code)) else panic("a character")) }
    }
  }

  found
}

fn is_accepted(word: Str) -> Bool {
  vocabulary = Vocabulary.parse(word, 42) catch _ { return false }
  vocabulary.words == [word]
}

test "no word ends in any script's terminal punctuation, though it may have some inside" {
  stem = each("", "no", "10", "да", "猫", "हाँ", "\"no\"", "1,0")
  closer = each("", "\"", ")»", "\u{200b}", "\u{301}")
  for mark in chars_with(["Terminal_Punctuation"]) {
    expect not is_accepted("{stem}{mark}{closer}")
    expect ["a", "7", "я", "٣"].all(last => is_accepted("{stem}{mark}{last}{closer}"))
  }
}

test "invisible characters after a word don't change whether it's refused, or why" {
  word = each("end.", "(no!)", "well…", "はい。", "?", "pear,", "\"no;\"", "so", "3.14", "1,000")
  neighbor = each("", "\u{200b}", "\u{3164}")
  for blank in chars_with(["Default_Ignorable_Code_Point"]) {
    expect fault_in("{word}{blank}{neighbor}", 42) == fault_in(word, 42)
  }
}

test "a word may end in any other punctuation or symbol" {
  terminal = Set.of(chars_with(["Terminal_Punctuation", "Sentence_Terminal"]) + ['…'])
  for mark in chars_with(["Punctuation", "Symbol"]) {
    expect terminal.has(mark) or is_accepted("no{mark}")
  }
}

test "a word with a comma and another fault is refused for the other" {
  expect Vocabulary.parse(each("etc.,", "so,?", "well…;"), 42) fails :bad_word(1, _, :ends_sentence)
  expect Vocabulary.parse("a-->b,", 42) fails :bad_word(1, _, :timing_arrow)
  expect Vocabulary.parse("a\u{7f},", 42) fails :bad_word(1, _, :control_character)
  expect Vocabulary.parse("pear,", 5) fails :bad_word(1, _, :too_long)
}

test "blank characters never make a word, alone or together" {
  neighbor = each("", "\u{200b}", "\u{fe0f}")
  for blank in chars_with(["White_Space", "Control", "Default_Ignorable_Code_Point"]) {
    vocabulary = Vocabulary.parse("a {blank}{neighbor} b", 42) catch _ { continue }
    expect vocabulary.words == ["a", "b"]
  }
}

test "lists with byte-order marks give the same words when they're joined" {
  parts = List.filled_by(3, _ => each("", "a", "\r\nb c\r\n", "d\n")) + ["z"]
  joined = parts.map(part => "\u{feff}{part}").join("")
  expect Vocabulary.parse(joined, 42).words == parts.join(" ").words().map(word => Text(word))
}

test "a word may have a joiner or a soft hyphen in it" {
  word = each("👩\u{200d}💻", "می\u{200c}روم", "co\u{ad}op", "❤\u{fe0f}")
  expect Vocabulary.parse(word, 42).words == [word]
}

test "a word can't break the file's format" {
  expect Vocabulary.parse("a-->b", 42) fails :bad_word(1, "a-->b", :timing_arrow)
  expect Vocabulary.parse(each("a\u{0}", "\u{1b}[m", "a\u{7f}", "\u{9b}m"), 42) fails :bad_word(
    1,
    _,
    :control_character,
  )
}

test "a word has to leave room for a punctuation mark" {
  expect Vocabulary.parse("déjà", 5).words == ["déjà"]
  expect Vocabulary.parse("déjà", 4) fails :bad_word(1, "déjà", :too_long)
}

test "the built-in words suit lines of 11 characters" { _ = Vocabulary.parse(built_in, 11) }

test "every word gets drawn" {
  vocabulary = Vocabulary.parse("a b c", 42)
  var rng = random.new(1), drawn = Set<Text>()
  for _ in 0..50 { drawn.add(vocabulary.draw(edit rng)) }
  expect drawn.keys().sorted() == ["a", "b", "c"]
}
