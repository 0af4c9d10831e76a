// A grain is a seed, and all the solid that has grown from it.
import ./grid { Spot }

pub type PlayerId = Int

// In degrees, counterclockwise from east.
pub type Angle = Int where 0 <= it < 360

pub data Grain { owner: PlayerId, origin: Spot, angle: Angle }
