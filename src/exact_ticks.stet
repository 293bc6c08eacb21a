// Amounts of data that needn't be whole ticks, as a recorder's level partway through a period.
import ./commands { Ticks }
import ./run { Run }
import ./timeline { Period }

// This is `whole + rest / (seconds * rate)` ticks, where the fraction is less than 1. The rate is
// the window's, so only amounts from the same window can be compared.
pub type ExactTicks { whole: Ticks, rest: i128, seconds: u32 }

pub fn ExactTicks.new(whole: Ticks) -> ExactTicks { ExactTicks { whole, rest: 0, seconds: 1 } }

// What recorder r has recorded in a period by this time, if its blocks come evenly.
pub fn recorded_by(time: Ticks, r: Size, period: Period, run: Run) -> ExactTicks {
  block_bits = run.replayed.block_bits
  seconds = period.end - period.start
  length = i128(seconds) * run.span.rate

  // This divides in two steps, since the whole product may not fit in 128 bits.
  share = (time - run.ticks_at(period.start)) * period.recorded[r]
  rest = share % length * block_bits
  ExactTicks { whole: share / length * block_bits + rest / length, rest: rest % length, seconds }
}

pub fn ExactTicks.plus(self, ticks: Ticks) -> ExactTicks {
  ExactTicks { ..self, whole: @whole + ticks }
}

pub fn ExactTicks.is_below(self, other: ExactTicks) -> Bool {
  if @whole != other.whole { return @whole < other.whole }
  @rest * other.seconds < other.rest * @seconds
}

pub fn ExactTicks.rounded_up(self) -> Ticks {
  if @rest > 0 { @whole + 1 } else { @whole }
}
