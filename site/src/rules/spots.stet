// Where a door is in the walls of a space.
import ./code { Hundredths }

// The top and bottom walls run along the space's length, and are measured from the left. The other
// two are measured from the top.
pub type Wall = top | right | bottom | left

pub type Along = Hundredths where 0 <= it <= 200

// `along` is the distance to the door's middle, in meters.
pub data Spot { wall: Wall, along: Along }

pub fn Wall.is_lengthwise(self) -> Bool { self is :top | :bottom }
