// Films that have no time for a word.
import server/scenarios { run_command }
import ../main { expect_track, refusal, with_tool }

const too_short = "the film is too short for a pause and a word"

test "a film is too short if a hold or silences leave no room for its first word" with scenarios {
  (arguments, cause) = each(
    ("--length 3s --sentence-pause 1s --min-duration 2001ms", "--min-duration"),
    ("--length 5s --min-duration 833s", "--min-duration"),
    ("--length 99h59m59.999s --min-duration 99h59m59.999s", "--min-duration"),
    ("--length 3h --max-cps 0.001", "--max-cps"),
    ("--length 10s --silent 0s..9.9s", "--silent"),
    ("--length 10s --silent 0s..10s", "--silent"),
    ("--length 10s --silent 0s..99h59m59.999s", "--silent"),
    ("--length 10s --silent 0s..5s --silent 5.1s..9.9s", "--silent"),
    ("--silent 0s..10m", "--silent"),
  )

  with_tool(() => {
    expect run_command(arguments) == refusal("{too_short}, given {cause}")
  })
}

test "a film with just the time to hold its first cue isn't too short" with scenarios {
  expect_track("--length 3s --sentence-pause 1s --min-duration 2s", [
    (1000, 3000, "Everything find careful yes careful."),
  ])
}

test "\"too short\" names just those of the limits and --silent that were given" with scenarios {
  options = [("--max-cps", "17"), ("--min-duration", "833ms"), ("--silent", "0s..1ms")]
  given = options.filter(_ => each(false, true))
  arguments = given.map(((name, value)) => " {name} {value}").join("")
  names = given.map(((name, _)) => name).join(" and ")
  message = if given.is_empty() { too_short } else { "{too_short}, given {names}" }
  with_tool(() => {
    expect run_command("--length 500ms{arguments}") == refusal(message)
  })
}
