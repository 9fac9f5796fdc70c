// Fills a film with dialogue.
import random
import ./layout { Caption }
import ./ranges
import ./scenes { Schedule }
import ./sentence { Sentence }
import ./tempo { SceneLength, Tempo }
import ./track { Limits, Track }
import ./vocabulary { Vocabulary }

// The scenes ease by the schedule's length, and the cues stop by that of the limits.
pub data Film { seed: u64, scene_length: SceneLength, schedule: Schedule, limits: Limits }
  where schedule.film_length == limits.film_length

// Fails if the word list can't be used. The track is empty if the film has no time for a word.
// With no ports, there's no clock or outside randomness that could make two runs differ.
pub fn generate(film: Film, word_list: Str) -> Track uses nothing {
  claim if succeeds { result.limits == film.limits }

  // The dialogue goes on until the film runs out, and its last sentence is finished.
  claim if succeeds { result.is_full() and result.is_finished() }
  claim terminates

  vocabulary = Vocabulary.parse(word_list, film.limits.max_chars)
  var rng = random.new(film.seed), spoken = Track(film.limits)
  tempo = Tempo(edit rng, film.scene_length, film.schedule)
  var next = Sentence.draw(edit rng, vocabulary)
  loop {
    decreases film.limits.film_length - spoken.spoken_until()

    next = match say_or_split(edit spoken, next, tempo) {
      :said => Sentence.draw(edit rng, vocabulary)
      :split(rest) => rest
      :too_long => {
        // The track ends at the first sentence that doesn't fit even as one word.
        if not say_shortened(edit spoken, next, tempo) { return spoken }
        Sentence.draw(edit rng, vocabulary)
      }
    }
  }
}

// `split` holds the words that are still to be said, as a sentence of their own. A sentence that's
// `too_long` runs out of film, and none of it has been said.
type Outcome = said | split(Sentence) | too_long

// Says the sentence without losing a word. Its start waits for a silence that's in its way. Rather
// than wait again, it's split, unless no word fits there.
fn say_or_split(edit spoken: Track, whole: Sentence, tempo: Tempo) -> Outcome {
  proved require spoken.is_finished()
  claim spoken.limits == old spoken.limits
  claim if result is :too_long {
    spoken.cues == old spoken.cues and (sentence.words_in(whole) != 1 or spoken.is_full())
  } else {
    spoken.is_finished() and spoken.spoken_until() > (old spoken).spoken_until()
  }

  captions = captions_of(whole, spoken.limits.max_chars)
  var start = spoken.next_start(tempo), has_waited = false
  spec earliest = start
  loop {
    invariant spoken.limits == old spoken.limits and spoken.cues == old spoken.cues

    // A word has only been made to wait past times that had no room for it.
    invariant if sentence.words_in(whole) == 1 {
      every time in earliest..start { track.is_cramped(time, spoken.limits) }
    }

    decreases ranges.max_ms - start

    match spoken.add_all(captions, start, tempo) {
      :added => return :said
      :passes_end => return :too_long
      :waits_for(silence) => {
        if has_waited {
          if say_first_words(edit spoken, whole, start, tempo) is some(rest) { return :split(rest) }
        }

        (start, has_waited) = (silence.high, true)
      }
    }
  }
}

// Makes a sentence of as many of the first words as fit at just this time, and returns the others.
// Returns none if no word fits.
fn say_first_words(edit spoken: Track, whole: Sentence, start: Int, tempo: Tempo) -> Sentence? {
  proved require spoken.is_finished() and spoken.may_start(start)
  claim spoken.limits == old spoken.limits
  claim if result is none {
    spoken.cues == old spoken.cues
  } else {
    spoken.is_finished() and spoken.spoken_until() > (old spoken).spoken_until()
  }

  for count in reverse 1..whole.word_count() {
    (first, rest) = whole.split_after(count)
    captions = captions_of(first, spoken.limits.max_chars)
    if spoken.add_all(captions, start, tempo) is :added { return rest }
  }

  none
}

// Drops words from the end of a sentence that's too long until it fits, and returns whether it ever
// does. A shorter form is never split, since a split is only there to keep all of the words.
fn say_shortened(edit spoken: Track, whole: Sentence, tempo: Tempo) -> Bool {
  proved require spoken.is_finished() and (sentence.words_in(whole) != 1 or spoken.is_full())
  claim spoken.limits == old spoken.limits
  claim if result {
    spoken.is_finished() and spoken.spoken_until() > (old spoken).spoken_until()
  } else {
    spoken.cues == old spoken.cues and spoken.is_full()
  }

  var shown = whole
  loop {
    decreases sentence.words_in(shown)

    shown = shown.shortened() else return false
    if spoken.add_after_waits(captions_of(shown, spoken.limits.max_chars), tempo) { return true }
  }
}

// Each phrase starts a new cue, so pauses fall at the commas.
fn captions_of(shown: Sentence, max_chars: Int) -> List<Caption> {
  claim every caption in result {
    layout.fits(caption, max_chars) and layout.holds_no_early_end(caption)
  }

  claim result.last() is some(last) and layout.is_finished(last.lines)
  claim if sentence.words_in(shown) == 1 { result.size == 1 and layout.is_one_word(result[0]) }

  var captions = List<Caption>()
  for phrase in shown.written() {
    captions.append(layout.captions(phrase, max_chars) else panic("the vocabulary's words fit"))
  }

  captions
}
