// Shows the layout with / between lines and | between cues.
fn laid_out(phrase: Str, max_chars: Int) -> Text? {
  found = try captions(phrase.words().map(word => Text(word)), max_chars)
  found.map(caption => caption.lines.join("/")).join("|")
}

test "a phrase that fits exactly stays on one line" {
  expect laid_out("we are here", 11) == "we are here"
  expect laid_out("we are here", 10) == "we are/here"
}

test "two lines are evened out" {
  expect laid_out("you never told me about it", 24) == "you never told/me about it"
}

test "a third line starts another cue" {
  expect laid_out("one two three four five", 5) == "one/two|three/four|five"
}

test "the limit counts characters and not bytes" { expect laid_out("été déjà", 8) == "été déjà" }

test "a word that's too long has no layout" { expect laid_out("a wonderful day", 8) is none }

type Letters = Int where 1 <= it <= 12
type Width = Int where 12 <= it <= 50

test "every word is kept, in order" (sizes: List<Letters>, width: Width) {
  words = List.filled_by(sizes.size, at => "{Char(u8(97 + at % 26))}".repeat(sizes[at]))
  found = captions(words, width) else panic("every word fits")
  expect found.map(caption => caption.lines.join(" ")).join(" ") == words.join(" ")
  expect found.sum(caption => caption.word_count()) == words.size
}
