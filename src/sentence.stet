// Makes up sentences. They mean nothing, but have the lengths and punctuation of speech.
import random
import unicode
import ./layout
import ./vocabulary { Vocabulary, is_bare_word }

// A comma follows each phrase but the last, which gets the end mark.
pub type Sentence { phrases: List<List<Text>>, end_mark: Text }
  claim @end_mark is "." | "?" | "!"
  claim @phrases.size > 0 and every phrase in @phrases { is_bare_phrase(phrase) }

spec fn is_bare_phrase(words: [Text]) -> Bool {
  words.size > 0 and every word in words { is_bare_word(word) }
}

pub spec fn words_in(sentence: Sentence) -> Int { sentence.phrases.sum(phrase => phrase.size) }

pub fn Sentence.word_count(self) -> Int {
  claim result == words_in(self)

  @phrases.sum(phrase => phrase.size)
}

spec fn all_words(phrases: [List<Text>]) -> [Text] { phrases.flat_map(phrase => phrase) }

// How often a sentence has 1, 2 or 3 phrases, and a phrase has 1 to 14 words.
const phrase_count_weights = [62.0, 29.0, 9.0]

const word_count_weights = [
  3.0, 6.0, 9.0, 12.0, 13.0, 12.0, 11.0, 9.0, 7.0, 6.0, 4.0, 3.0, 3.0, 2.0,
]

const end_marks: List<Text> = [".", "?", "!"]
const end_mark_weights = [70.0, 21.0, 9.0]

pub fn Sentence.draw(edit rng: random.Rng, vocabulary: Vocabulary) -> Sentence {
  var phrases = List<List<Text>>()
  for _ in 0..=draw_index(edit rng, phrase_count_weights) {
    word_count = 1 + draw_index(edit rng, word_count_weights)
    phrases.push(List.filled_by(word_count, _ => vocabulary.draw(edit rng)))
  }

  Sentence { phrases, end_mark: end_marks[draw_index(edit rng, end_mark_weights)] }
}

fn draw_index(edit rng: random.Rng, weights: [F64]) -> Int {
  rng.weighted(weights) else panic("the weights are positive")
}

// The words of each phrase as they're shown, with a capital and punctuation.
pub fn Sentence.written(self) -> List<List<Text>> {
  claim every phrase in result { layout.is_phrase(phrase) }
  claim result.last() is some(last) and layout.is_finished(last)
  claim if words_in(self) == 1 { result.size == 1 and result[0].size == 1 }

  var phrases = copy @phrases
  phrases[0][0] = capitalized(phrases[0][0])
  for at, edit phrase in phrases {
    phrase[phrase.size - 1] += if at == @phrases.size - 1 { @end_mark } else { "," }
  }

  phrases
}

// Returns the sentence without its last word, or none if that's its only word.
pub fn Sentence.shortened(self) -> Sentence? {
  claim (result is none) == (words_in(self) == 1)
  claim if result is some(shorter) { words_in(shorter) == words_in(self) - 1 }

  var phrases = copy @phrases
  last = phrases.size - 1
  _ = phrases[last].pop()
  if phrases[last].is_empty() { phrases.truncate(last) }
  if phrases.is_empty() { none } else { Sentence { phrases, end_mark: @end_mark } }
}

// Returns the first `count` words as a sentence with a full stop, and the others as one with this
// sentence's end mark.
pub fn Sentence.split_after(self, count: Int) -> (Sentence, Sentence) {
  proved require 0 < count < words_in(self)
  claim all_words(result.0.phrases) + all_words(result.1.phrases) == all_words(@phrases)
  claim words_in(result.0) == count
  claim result.0.end_mark == "." and result.1.end_mark == @end_mark

  var first = List<List<Text>>(), rest = List<List<Text>>(), wanted = count
  for at, phrase in @phrases {
    invariant all_words(first) + all_words(rest) == all_words(@phrases[..at])
    invariant wanted == 0 or rest.is_empty()
    invariant first.sum(each => each.size) + wanted == count
    invariant first.sum(each => each.size) + rest.sum(each => each.size)
      == @phrases[..at].sum(each => each.size)

    cut = min(wanted, phrase.size)
    if cut > 0 { first.push(copy phrase[..cut]) }
    if cut < phrase.size { rest.push(copy phrase[cut..]) }
    wanted -= cut
  }

  (Sentence { phrases: first, end_mark: "." }, Sentence { phrases: rest, end_mark: @end_mark })
}

// One character stays one character, even ß, so a word that fitted on a line still does.
fn capitalized(word: Str) -> Text {
  require not word.is_empty()
  claim if is_bare_word(word) { is_bare_word(result) }

  (first, size) = word.bytes.decode_char(0) else panic("a Str is UTF-8")
  capital = unicode.title_char(first)

  // Spaces, line breaks and end marks all come before A. The tests try every character.
  if capital != first and capital < 'A' { panic("a capital is a letter") }
  "{capital}{word[size..]}"
}
