// A slow model of the timing, which shares only the drawn sentences, the layout of a phrase and the
// tempo with the code. It times the whole track afresh for each sentence that it tries.
import random
import ./dialogue { Film }
import ./layout { Caption }
import ./ranges { Ms, TimeRange }
import ./reading { ReadingLimits }
import ./sentence { Sentence }
import ./tempo { Tempo }
import ./track { Cue, Limits }
import ./vocabulary { Vocabulary }

data Model { limits: Limits, silent: List<TimeRange>, tempo: Tempo }

// `waits` has the time that a cue waited for, by its place in the track.
data Script { captions: List<Caption> = [], waits: Map<Int, Ms> = Map(), cues: List<Cue> = [] }

pub fn model_cues(film: Film, silent: [TimeRange] = []) -> List<Cue> {
  listed = Vocabulary.parse(vocabulary.built_in, film.limits.max_chars)
  var rng = random.new(film.seed), script = Script {}, words = List<Text>()
  tempo = Tempo(edit rng, film.scene_length, film.schedule)
  model = Model { limits: film.limits, silent, tempo }
  loop {
    if words.is_empty() {
      words = Sentence.draw(edit rng, listed).written().flat_map(each => each)
    }

    if model.split(script, words) is some((longer, count)) {
      (script, words) = (longer, copy words[count..])
      words[0] = words[0][..1].upper_ascii() + words[0][1..]
    } else {
      script = model.with_all_that_fit(script, words) else return script.cues
      words = []
    }
  }
}

// Returns the script with the sentence's first part, and how many words that has, or none if the
// sentence isn't split.
fn Model.split(self, script: Script, words: [Text]) -> (Script, Int)? {
  opening = script.cues.size
  starts = @timed(@extended(script, words)).starts
  for at in 1..starts.size {
    if @is_silent_to_end(starts[at]) { break }

    for count in reverse 1..words.size {
      var part = @extended(script, model_first_words(words, count, "."))
      part.waits[opening] = starts[at - 1]
      if @timed(part, may_move: false).script is some(timed) { return (timed, count) }
    }
  }

  none
}

fn Model.with_all_that_fit(self, script: Script, words: [Text]) -> Script? {
  mark = words[words.size - 1].last_bytes(1)
  for count in reverse 1..=words.size {
    shown = model_first_words(words, count, mark)
    if @timed(@extended(script, shown)).script is some(timed) { return timed }
  }

  none
}

fn model_first_words(words: [Text], count: Int, mark: Str) -> List<Text> {
  var first = copy words[..count]
  first[count - 1] = first[count - 1].trim_chars(ascii_set(",.?!")) + mark
  first
}

fn Model.extended(self, script: Script, words: [Text]) -> Script {
  var longer = script, phrase = List<Text>()
  for word in words {
    phrase.push(word)
    if word.bytes.last() is some(',' | '.' | '?' | '!') {
      longer.captions.append(layout.captions(phrase, @limits.max_chars) else panic("they fit"))
      phrase = []
    }
  }

  longer
}

fn Model.is_silent_to_end(self, time: Int) -> Bool {
  covering = @silent.filter(span => span.low <= time < span.high)
  until = covering.map(span => span.high).max() else return time >= @limits.film_length
  @is_silent_to_end(until)
}

data Timing {
  script: Script? = none,  // the script with its last sentence timed, or none if that doesn't fit
  starts: List<Ms>,        // each time that the sentence's start waited for
}

// Times the script's last sentence. Whenever a cue has to wait, it notes the time and starts over.
fn Model.timed(self, take script: Script, may_move: Bool = true) -> Timing {
  opening = script.cues.size
  var waits = script.waits, starts = List<Ms>()
  loop {
    cues = model_pass(script.captions, @limits, waits, @tempo) else return Timing { starts }
    at = cues.find_where(cue => @silent.any(span => overlaps(cue, span))) else {
      if cues.any(cue => cue.end > @limits.film_length) { return Timing { starts } }
      return Timing { script: Script { ..script, waits, cues }, starts }
    }

    until = @silent.filter(span => overlaps(cues[at], span)).map(span => span.high).min()
      else panic("one overlaps")
    if at > opening and until - cues[at - 1].end < @limits.pacing.sentence_pause.low {
      waits[at] = until
    } else if may_move {
      waits[opening] = until
      starts.push(until)
    } else {
      return Timing { starts }
    }
  }
}

fn model_pass(
  captions: [Caption],
  limits: Limits,
  waits: Map<Int, Ms>,
  tempo: Tempo,
) -> List<Cue>? {
  var cues = List<Cue>(), pause = limits.pacing.sentence_pause, end: Ms = 0, counted = 0
  for at, caption in captions {
    start = try Ms.of(max(end + pause.at(tempo.pause_level(end)), waits.get(at) else 0))
    text = caption.lines.join(" ")
    rate = limits.pacing.rate.at(tempo.rate_level(start))
    var length = try (F64(1_000_000 * text.words().count()) / F64(rate.units)).round().to_int()
    characters = caption.lines.join("").char_list().size
    if model_breaks(limits.reading, characters, length) { counted += 1 }
    if counted == limits.fault_every {
      counted = 0
    } else {
      while model_breaks(limits.reading, characters, length) { length += 1 }
    }

    end = try Ms.of(start + length)
    cues.push(Cue { start, end, caption })
    pause = if model_ends_sentence(caption) {
      limits.pacing.sentence_pause
    } else {
      limits.pacing.pause
    }
  }

  cues
}

pub fn model_ends_sentence(caption: Caption) -> Bool {
  caption.lines.join(" ").bytes.last() is some('.' | '?' | '!')
}

pub fn overlaps(cue: Cue, span: TimeRange) -> Bool {
  max(cue.start, span.low) < min(cue.end, span.high)
}

pub fn model_breaks(reading: ReadingLimits, characters: Int, length: Int) -> Bool {
  (reading.max_cps is some(cps) and characters * 1_000_000 > cps.units * length)
    or (reading.min_duration is some(shortest) and length < shortest)
}
