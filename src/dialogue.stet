// Fills a film with dialogue.
import random
import ./layout { Caption }
import ./scenes { Schedule }
import ./sentence { Sentence }
import ./tempo { SceneLength, Tempo }
import ./track { Limits, Track }
import ./vocabulary { Vocabulary }

pub data Film { seed: u64, scene_length: SceneLength, schedule: Schedule, limits: Limits }

// Fails if the word list can't be used. The track is empty if the film has no time for a word.
// With no ports, there's no clock or outside randomness that could make two runs differ.
pub fn generate(film: Film, word_list: Str) -> Track uses nothing {
  claim if succeeds { result.limits == film.limits }

  // The dialogue goes on until the film runs out, and its last sentence is finished.
  claim if succeeds { result.is_full() and result.is_finished() }
  claim terminates

  vocabulary = Vocabulary.parse(word_list, film.limits.max_chars)
  var rng = random.new(film.seed), spoken = Track(film.limits)
  pace = Tempo(edit rng, film.scene_length, film.schedule)
  while say(edit spoken, Sentence.draw(edit rng, vocabulary), pace) {
    decreases film.limits.film_length - spoken.silent_from()
  }

  spoken
}

// Adds as much of the sentence as the film has time for, and returns false if that's none of it.
fn say(edit spoken: Track, take whole: Sentence, pace: Tempo) -> Bool {
  proved require spoken.is_finished()
  claim spoken.limits == old spoken.limits
  claim if result {
    spoken.is_finished() and spoken.silent_from() > (old spoken).silent_from()
  } else {
    spoken.cues == old spoken.cues and spoken.is_full()
  }

  var shown = whole
  while not spoken.add_all(captions_of(shown, spoken.limits.max_chars), pace) {
    decreases shown.word_count()

    shown = shown.shortened() else return false
  }

  true
}

// Each phrase starts a new cue, so pauses fall at the commas.
fn captions_of(shown: Sentence, max_chars: Int) -> List<Caption> {
  claim every caption in result {
    layout.fits(caption, max_chars) and layout.holds_no_early_end(caption)
  }

  claim result.last() is some(last) and layout.is_finished(last.lines)
  claim if shown.word_count() == 1 { result.size == 1 and layout.is_one_word(result[0]) }

  var captions = List<Caption>()
  for phrase in shown.written() {
    captions.append(layout.captions(phrase, max_chars) else panic("the vocabulary's words fit"))
  }

  captions
}
