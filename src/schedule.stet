// When rounds are played, and when the game rests between them.

// With 0, there are no rounds.
pub type RoundTicks = Int where 0 <= it <= 1_000_000
pub type BreakTicks = Int where 1 <= it <= 10_000

pub data Schedule { round_ticks: RoundTicks, break_ticks: BreakTicks }

pub const no_rounds: Schedule = Schedule { round_ticks: 0, break_ticks: 1 }

pub type Stage = endless | playing(round: Int, ends_at: Int) | over(round: Int, next_opens_at: Int)

// What players see once `tick` is done. So a round is already over at its last tick.
pub fn Schedule.stage_at(self, tick: Size) -> Stage {
  claim (result is :endless) == (@round_ticks == 0)
  claim if result is :playing(round, ends_at) {
    ends_at == round * @round_ticks + (round - 1) * @break_ticks
      and ends_at - @round_ticks <= tick < ends_at
  }

  claim if result is :over(round, next_opens_at) {
    next_opens_at == round * (@round_ticks + @break_ticks)
      and next_opens_at - @break_ticks <= tick < next_opens_at
  }

  claim never panics

  if @round_ticks == 0 { return :endless }
  period = @round_ticks + @break_ticks
  round = tick / period + 1
  opened_at = tick - tick % period
  ends_at = opened_at + @round_ticks
  if tick < ends_at { :playing(round, ends_at) } else { :over(round, opened_at + period) }
}
