// Chooses round numbers for a chart's axes.
import ./ranges { Thousandths }

pub data Tick { value: F64, label: Text }

const most_value_steps = 5
const most_time_steps = 12

// Ticks from 0 to the first round number that's at least `highest`.
pub fn value_ticks(highest: F64) -> List<Tick> {
  thousandths = (highest * 1000.0).ceil().to_int(low: 1) else panic("rates and pauses are positive")
  step = round_step(thousandths.ceil_div(most_value_steps))
  List.filled_by(thousandths.ceil_div(step) + 1, at => Tick {
    value: F64(at * step) / 1000.0,
    label: Thousandths.units(at * step).text().without_trailing_zeros(),
  })
}

// The smallest of 1, 2, 5, 10, 20, 50 and so on that's at least `least`.
fn round_step(least: Int) -> Int {
  var power = 1
  while 5 * power < least { power *= 10 }
  if least <= power { power } else if least <= 2 * power { 2 * power } else { 5 * power }
}

const time_steps = [1s, 2s, 5s, 10s, 15s, 30s, 1m, 2m, 5m, 10m, 15m, 30m, 1h, 2h, 5h, 10h]

// Ticks within the film, whose values are in milliseconds.
pub fn time_ticks(film_length: ranges.Ms) -> List<Tick> {
  step = time_steps.map(each => each.ms()).first_where(ms => ms * most_time_steps >= film_length)
    else panic("a film is under 100 hours")
  List.filled_by(film_length / step + 1, at => Tick {
    value: F64(at * step),
    label: clock(at * step / 1000, shows_hours: film_length >= 3_600_000),
  })
}

fn clock(seconds: Int, shows_hours: Bool) -> Text {
  minutes = seconds / 60
  leading = if shows_hours { "{minutes / 60}:{(minutes % 60).zero_pad(2)}" } else { "{minutes}" }
  "{leading}:{(seconds % 60).zero_pad(2)}"
}
