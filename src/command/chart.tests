// The chart that --chart saves.
import server/scenarios { CommandResult, read_file, run_command }
import ../chart_reader { lines_in }
import ../main { key_header, steady_pace, with_tool }

const three_panels: Str = embed "three_panels.svg"

test "the chart is saved, and leaves the track as it was" with scenarios {
  with_tool(() => {
    expect run_command("--length 7s --chart pace.svg") == run_command("--length 7s")
    svg = read_file("pace.svg") else panic("no chart was saved")
    expect svg.starts_with("<svg ") and svg.ends_with("</svg>\n")
    expect svg.contains("Seed 1: 16 words in 2 cues")
  })
}

// The chart has a scene, a silence with a label and one without, dots, and every legend entry.
test "a seed always gives this chart, and this key" with scenarios {
  arguments = "--seed 2 --length 24s --rate 2.5 --pause 100ms --sentence-pause 1s"
    + " --max-cps 12 --min-duration 900ms --fault-every 2"
    + " --busy 0s..6s --silent 12s..12.5s --silent 22s..24s"
  with_tool(() => {
    expect run_command("{arguments} -o f.srt --chart c.svg --key k.csv") == CommandResult {}
    expect read_file("c.svg") == three_panels
    expect read_file("k.csv")
      == "{key_header}3,7450,10650,42,13.125,cps\n5,14400,16000,22,13.750,cps\n"
  })
}

test "a 20-second film's rate that counts pauses is a dot that can be seen" with scenarios {
  with_tool(() => {
    expect run_command("--length 20s --chart pace.svg").exit_code == 0
    svg = read_file("pace.svg") else panic("no chart was saved")
    [dot] = lines_in(svg, "#8fb3d9") else panic("not one line")
    expect dot.round_stroke_width >= 8
  })
}

// Each passage is given by its first and last x. The film runs from x = 64 to 1064.
test "the chart draws no dialogue in a silence" with scenarios {
  (arguments, passages) = each(
    (
      "--silent 0s..2m --silent 3m..7m --silent 8m..10m --busy 2m..3m",
      [(264.0, 364.0), (764.0, 864.0)],
    ),
    (
      "--length 60s {steady_pace} --silent 11s..40s --silent 44s..60s",
      [(64.0, 247.3), (730.7, 797.3)],
    ),
  )

  with_tool(() => {
    expect run_command("{arguments} --chart c.svg").exit_code == 0
    lines = lines_in(read_file("c.svg") else panic("no chart was saved"))
    counts = passages.map(((from, to)) => {
      lines.count(line => line.coordinates().all(((x, _)) => from <= x <= to))
    })

    expect counts.sum() == lines.size and counts.all(count => count >= 2)
  })
}
