// pace: generates subtitle tracks for testing. This module has all of the input and output.
import cli
import io
import system
import ./chart
import ./dialogue
import ./key
import ./options { Options }
import ./scenes
import ./silences
import ./subrip
import ./vocabulary

// The ways that a run can fail. Each one holds the message for the user.
type Failure = refused(Text) | write_failed(Text)

fn run(options: Options) {
  word_list = read_word_list(options.words)
  refuse_files_with_two_jobs(options)

  film = options.film() catch e {
    fail Failure.refused(match e {
      scenes.Error(fault) => fault.message
      silences.Error(fault) => fault.message
    })
  }

  spoken = dialogue.generate(film, word_list) catch e {
    fail Failure.refused(match e {
      :no_words => "the word list has no words"
      :bad_word(line, word, fault) => "\"{word}\", on line {line} of the word list, {fault.message}"
    })
  }

  if spoken.cues.is_empty() { fail Failure.refused(too_short_message(options)) }

  write(options.out?.path(), subrip.encode(spoken.cues))

  // Two names for a new file can only be matched once it exists, so these are checked again.
  if options.chart is some(file) {
    refuse_second_job(options, :chart)
    write(file.path(), chart.draw(film, spoken.cues))
  }

  if options.key is some(file) {
    refuse_second_job(options, :key)
    write(file.path(), key.encode(spoken.cues, film.limits.reading))
  }
}

// Any of these options can leave a long film with no room for a word.
fn too_short_message(options: Options) -> Text {
  var causes = List<Str>()
  if options.max_cps is not none { causes.push("--max-cps") }
  if options.min_duration is not none { causes.push("--min-duration") }
  if not options.silent.is_empty() { causes.push("--silent") }

  message = "the film is too short for a pause and a word"
  if causes.is_empty() { message } else { "{message}, given {causes.join(" and ")}" }
}

fn read_word_list(file: cli.File?) -> Text {
  named = file else return vocabulary.built_in
  io.read_text(named.path()) catch e { fail Failure.refused("{e}") }
}

fn write(path: Path?, text: Str) {
  io.save_or_print(path, add => add(text)) catch e { fail Failure.write_failed("{e}") }
}

// The jobs that a file can have, in the order that they're done. Each is named after its option.
type Job = words | out | chart | key

fn Job.file(self, options: Options) -> cli.File? {
  match self {
    :words => options.words
    :out => options.out
    :chart => options.chart
    :key => options.key
  }
}

// No file may have two jobs. Without --out, the track's file is standard output.
fn refuse_files_with_two_jobs(options: Options) {
  for job in Job.all { refuse_second_job(options, job) }
  if options.out is none {
    for job in Job.all { refuse_printing_into(options, job) }
  }
}

// Fails if an earlier job has this one's file. The word list has been read by now, so a name that
// can't be looked up is an output's.
fn refuse_second_job(options: Options, job: Job) {
  file = job.file(options) else return
  for earlier in Job.all[..Int(job)] {
    other = earlier.file(options) else continue
    is_same = io.is_same_file(file.path(), other.path()) catch e {
      fail Failure.write_failed("{e}")
    }

    if is_same {
      fail Failure.refused("--{job.name} and --{earlier.name} are the same file")
    }
  }
}

// A shell may have pointed standard output at the job's file.
fn refuse_printing_into(options: Options, job: Job) {
  file = job.file(options) else return
  is_same = is_standard_output(file.path()) catch e { fail Failure.write_failed("{e}") }
  if is_same {
    fail Failure.refused("--{job.name} and standard output are the same file")
  }
}

// A device doesn't count, since a terminal or /dev/null can be shared with nothing lost.
fn is_standard_output(path: Path) -> Bool {
  io.stat(path)?.kind is some(:file | :pipe) and io.is_same_file(path, "/dev/stdout")
}

// Prints the message on standard error, with any control characters escaped, and returns the code.
fn report_error(exit_code: u8, message: Str) -> u8 {
  io.report(exit_code, "pace: {system.unquoted_line(message)}")
}

fn main() -> u8 {
  options = cli.read<Options>("pace") catch e { return cli.report(e) }
  run(options) catch failure {
    return match failure {
      :refused(message) => report_error(2, message)
      :write_failed(message) => report_error(3, message)
    }
  }

  0
}
