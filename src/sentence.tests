fn Sentence.shown(self) -> Text { @written().map(phrase => phrase.join(" ")).join(" ") }

fn question() -> Sentence {
  Sentence { phrases: [["well", "now"], ["why"]], end_mark: "?" }
}

test "a sentence gets a capital, commas and an end mark" {
  expect question().shown() == "Well now, why?"
}

test "a shortened sentence keeps its end mark" {
  expect question().shortened()?.shown() == "Well now?"
  expect question().shortened()?.shortened()?.shown() == "Well?"
  expect question().shortened()?.shortened()?.shortened() is none
}

test "a split sentence's first part has a full stop, and its second a capital and the end mark" {
  parts = [1, 2].map(count => question().split_after(count))
  expect parts.map(((first, rest)) => "{first.shown()} {rest.shown()}")
    == ["Well. Now, why?", "Well now. Why?"]
}

test "capitals aren't just for ASCII" {
  expect ["été", "да", "ßa", "'tis", "猫"].map(word => capitalized(word))
    == ["Été", "Да", "ßa", "'tis", "猫"]
}

test "every character has a capital, which is one character and no new space or mark" {
  for code in 0..0x11_0000 {
    c = Char.of(u32(code)) else continue
    [capital] = capitalized("{c}").char_list() else panic("not one character")
    expect capital == c or not (capital.is_space() or capital is '.' | '?' | '!' | ',')
  }
}

test "sentences vary in length and in how they end" {
  vocabulary = Vocabulary.parse("a", 42)
  var rng = random.new(1)
  sentences = List.filled_by(300, _ => Sentence.draw(edit rng, vocabulary).shown())
  expect sentences.has("A.") and sentences.any(text => text.words().count() > 20)
  end_mark = each(".", "?", "!")
  expect sentences.any(text => text.ends_with(end_mark))
}
