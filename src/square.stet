// One square of the flask. Temperatures are in thousandths of a degree, and one unit of heat warms
// one square by one unit of temperature.
import ./grain { Grain, square_width }

pub const degree = 1000
pub const bath_temperature = 20 * degree
pub const freezing_point = 50 * degree

// What solidifying releases, and melting absorbs.
pub const latent_heat = 60 * degree

// Solid stays solid until it has soaked up all the heat that melting it takes.
pub const melting_point = freezing_point + latent_heat

// How far a neighbor has grown across a liquid square.
pub type Progress = Int where 0 <= it < square_width

// Liquid has a progress for each of its sides.
pub type Phase = liquid([Progress; 4]) | solid(grain: Grain, since_tick: Int)

pub data Square { temperature: Int = bath_temperature, phase: Phase = :liquid([0; 4]) }

// All the heat in the square, including what liquid has yet to release.
pub spec fn Square.heat(self) -> Int {
  @temperature + if @phase is :solid(_, _) { 0 } else { latent_heat }
}

// No colder than the bath, and not hot enough to melt. Every square is so between ticks.
pub spec fn Square.is_temperate(self) -> Bool { 20_000 <= @temperature < 110_000 }

// Liquid with all the heat of solid at 110 degrees.
pub spec fn Square.is_just_melted(self) -> Bool { @grain() is none and @heat() >= 110_000 }

pub fn Square.grain(self) -> Grain? {
  if @phase is :solid(grain, _) { grain } else { none }
}

pub fn Square.is_solid(self) -> Bool { @phase is :solid(_, _) }

pub fn Square.can_freeze(self) -> Bool {
  claim result == (@grain() is none and @temperature < 50_000)

  not @is_solid() and @temperature < freezing_point
}

pub fn Square.frozen(self, grain: Grain, tick: Int) -> Square {
  proved require @can_freeze()
  claim result.grain() == grain and result.heat() == @heat()
  claim not result.can_melt()

  Square { temperature: @temperature + latent_heat, phase: :solid(grain, tick) }
}

pub fn Square.can_melt(self) -> Bool { @is_solid() and @temperature >= melting_point }

pub fn Square.melted(self) -> Square {
  proved require @can_melt()
  claim result.grain() is none and result.heat() == @heat()
  claim not result.can_freeze()

  Square { temperature: @temperature - latent_heat }
}
