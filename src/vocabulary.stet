// The word list that sentences are drawn from.
import random
import unicode
import ./layout

// Everyday words, with the commonest repeated so that they're drawn more often.
pub const built_in: Str = embed "words.txt"

pub type Vocabulary { words: List<Text> } where words.size > 0
  claim every word in @words { is_bare_word(word) }

// Whether it's a word with no end mark. Only a sentence adds one.
pub spec fn is_bare_word(text: [u8]) -> Bool {
  layout.is_word(text) and not layout.has_end_mark(text)
}

pub table Fault     | message: Str {
  control_character | "has a control character"
  invisible         | "has only invisible characters"
  timing_arrow      | "has -->, which would be read as a cue's timing"
  ends_sentence     | "would look like the end of a sentence"
  too_long          | "is too long for a line, with a punctuation mark after it"
  ends_phrase       | "ends in a comma or a like mark (words are separated by spaces or line breaks)"
}

pub type Error = no_words | bad_word(line_number: Int, word: Text, fault: Fault)

const line_ends = ascii_set("\r\n")

// Reads words that are separated by spaces or line breaks. A byte-order mark counts as a space,
// since lists that were joined have one at the start of each.
pub fn Vocabulary.parse(text: Str, max_chars: Int) -> Vocabulary {
  var words = List<Text>()
  for index, line in text.replace("\u{feff}", " ").replace("\r\n", "\n").split_in(line_ends) {
    for word in unicode.words(line) {
      if fault_in(word, max_chars) is some(fault) { fail Error.bad_word(index + 1, word, fault) }
      words.push(word)
    }
  }

  if words.is_empty() { fail Error.no_words }
  Vocabulary { words }
}

pub fn Vocabulary.draw(self, edit rng: random.Rng) -> Text {
  claim is_bare_word(result)

  @words[rng.below(@words.size)]
}

fn fault_in(word: Str, max_chars: Int) -> Fault? {
  claim if result is none and not word.is_empty() { is_bare_word(word) }

  // The proofs can follow the two tests of bytes, but not the wider ones in Unicode's tables.
  if word.bytes.any(byte => byte <= ' ') { return :control_character }
  if word.chars.any(c => unicode.category(c) is :control) { return :control_character }
  if word.chars.all(c => unicode.is_default_ignorable(c)) { return :invisible }
  if word.contains("-->") { return :timing_arrow }
  if word.bytes.last() is some('.' | '?' | '!') { return :ends_sentence }
  tail = after_letters(word)
  if tail.chars.any(c => c == '…' or is_among(c, sentence_marks)) { return :ends_sentence }
  if word.char_count() >= max_chars { return :too_long }
  if tail.chars.any(c => is_among(c, terminal_marks)) { return :ends_phrase }
  none
}

// All that follows the last letter or digit that can be seen, so that quotes, brackets and
// invisible characters can't hide a mark. Unicode counts the Hangul fillers as letters.
fn after_letters(word: Str) -> Str {
  unicode.split_suffix_where(
    word,
    c => unicode.is_default_ignorable(c) or not (unicode.is_letter(c) or unicode.is_digit(c)),
  ).1
}

// The full stops and like marks of every script.
const sentence_marks: List<Int> =
  unicode.property_ranges("Sentence_Terminal") else panic("Unicode has it")

// These include the commas, semicolons and colons too.
const terminal_marks: List<Int> =
  unicode.property_ranges("Terminal_Punctuation") else panic("Unicode has it")

// `ranges` holds pairs of a first and a last code point, in order.
fn is_among(c: Char, ranges: [Int]) -> Bool {
  at = ranges.partition_point(code => code < Int(c))
  at % 2 == 1 or ranges.get(at) == Int(c)
}
