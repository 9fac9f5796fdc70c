// Breaks a phrase into lines, and groups them into cues.

// The lines of one cue.
pub data Caption { lines: List<Text> }

// Whether the caption has one or two lines, and none of more than `max_chars` characters.
pub spec fn fits(caption: Caption, max_chars: Int) -> Bool {
  1 <= caption.lines.size <= 2
    and every line in caption.lines { is_line(line) and line.char_count() <= max_chars }
}

// Whether the text shows as one line: it isn't blank, and has no ASCII control, such as CR or LF.
pub spec fn is_line(text: [u8]) -> Bool {
  text.size > 0 and text[0] != ' ' and every byte in text { byte >= ' ' }
}

// Whether the text is a line with no spaces.
pub spec fn is_word(text: [u8]) -> Bool {
  text.size > 0 and every byte in text { byte > ' ' }
}

pub spec fn has_end_mark(text: [u8]) -> Bool { text.last() is some('.' | '?' | '!') }

// Whether no sentence ends before the caption does, either within a line or between two.
pub spec fn holds_no_early_end(caption: Caption) -> Bool { runs_on(caption.lines) }

spec fn runs_on(lines: [Text]) -> Bool {
  (every at in 1..lines.size { not has_end_mark(lines[at - 1]) }) and every line in lines {
    every at in 1..line.size { line[at] != ' ' or line[at - 1] is not '.' | '?' | '!' }
  }
}

// Whether these are words, and only the last can end a sentence.
pub spec fn is_phrase(words: [Text]) -> Bool {
  (every word in words { is_word(word) })
    and every at in 1..words.size { not has_end_mark(words[at - 1]) }
}

// Whether the last of some words or lines ends a sentence.
pub spec fn is_finished(texts: [Text]) -> Bool { texts.last() is some(text) and has_end_mark(text) }

pub spec fn is_one_word(caption: Caption) -> Bool {
  caption.lines.size == 1 and is_word(caption.lines[0])
}

pub fn Caption.word_count(self) -> Int {
  claim if is_one_word(self) { result == 1 }

  @lines.sum(line => line.count(" ") + 1)
}

// The break between two lines isn't a character.
pub spec fn characters_in(caption: Caption) -> Int { caption.lines.sum(line => line.char_count()) }

pub fn Caption.char_count(self) -> Int {
  claim result == characters_in(self)

  @lines.sum(line => line.char_count())
}

// Returns none if a word is too long for a line.
pub fn captions(words: [Text], max_chars: Int) -> List<Caption>? {
  proved require is_phrase(words)
  claim if result is some(found) {
    every caption in found { fits(caption, max_chars) and holds_no_early_end(caption) }
  }

  claim if result is some(found) and is_finished(words) {
    found.last() is some(last) and is_finished(last.lines)
  }

  claim if result is some(found) and words.size == 1 { found.size == 1 and is_one_word(found[0]) }

  in_pairs(try wrap_evenly(words, max_chars))
}

fn in_pairs(lines: [Text]) -> List<Caption> {
  claim result.size == (lines.size + 1) / 2
  claim every at, caption in result { caption.lines == lines[2 * at..min(2 * at + 2, lines.size)] }

  List.filled_by(lines.size.ceil_div(2), at => Caption {
    lines: copy lines[2 * at..].first_items(2),
  })
}

// Narrows the lines for as long as that doesn't add one, so that no word is left dangling.
fn wrap_evenly(words: [Text], max_chars: Int) -> List<Text>? {
  proved require is_phrase(words)
  claim if result is some(found) {
    every line in found { is_line(line) and line.char_count() <= max_chars }
  }

  claim if result is some(found) { runs_on(found) and is_finished(found) == is_finished(words) }
  claim if result is some(found) and words.size == 1 { found == words }

  var lines = try wrap(words, max_chars)
  spec var width = max_chars
  while lines.size > 1 {
    invariant every line in lines { line.char_count() <= width }
    decreases width

    widest = lines.map(line => line.char_count()).max() else panic("there are lines")
    narrower = wrap(words, widest - 1) else break
    if narrower.size > lines.size { break }
    lines = narrower
    spec width = widest - 1
  }

  lines
}

// Puts as many words on each line as will fit.
fn wrap(words: [Text], width: Int) -> List<Text>? {
  proved require is_phrase(words)
  claim if result is some(found) {
    every line in found { is_line(line) and line.char_count() <= width }
  }

  claim if result is some(found) { runs_on(found) and is_finished(found) == is_finished(words) }
  claim if result is some(found) and words.size == 1 { found == words }

  var lines = List<Text>()
  for word in words {
    if word.char_count() > width { return none }
    if lines.last() is some(line) {
      longer = "{line} {word}"
      if longer.char_count() <= width {
        lines[lines.size - 1] = longer
        continue
      }
    }

    lines.push(word)
  }

  lines
}
