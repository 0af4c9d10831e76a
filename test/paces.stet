// Tries every pace that a flask can ask for, since the prover can't follow sines or exponentials.
import ../src/grain { Grain }
import ../src/grid { Spot, max_length }

fn main() {
  // A pace depends just on the angle's remainder by 90, and on how far the square is from the seed.
  for angle in 0..90 {
    for east in 1 - max_length..max_length {
      for south in 1 - max_length..max_length {
        origin = Spot { x: max(-east, 0), y: max(-south, 0) }
        spot = Spot { x: max(east, 0), y: max(south, 0) }
        pace = Grain { owner: 1, origin, angle }.pace_into(spot)
        if not 250 <= pace <= 7000 {
          Log.line("from {origin} at angle {angle}, the pace into {spot} is {pace}")
          panic("a pace is out of range")
        }
      }
    }
  }
}
