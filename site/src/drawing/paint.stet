// The colors of the cutaway.
import ../rules/parts { Part }

// Gives a number that looks random, by which to pick a color that stays the same at each redraw.
pub fn scramble(number: Int) -> Int {
  mixed = u32.wrap(number + 1) *% 0x9e37_79b1
  Int(((mixed ^ (mixed >> 15)) *% 0x85eb_ca6b) >> 12)
}

// Each part has walls of its own color, which is also its key in the lists.
pub table wall_color(part: Part?) -> Literal {
  none               => "#161e35"
  some(:bedrooms)    => "#fbdcae"
  some(:air_works)   => "#a9d6cf"
  some(:water_tanks) => "#8fa9d0"
  some(:farms)       => "#e9b9e4"
  some(:reactor)     => "#e8c23f"
  some(:docks)       => "#6f7f9e"
  some(:clinic)      => "#f1faf8"
  some(:canteens)    => "#f5a873"
  some(:orchards)    => "#cdeeb9"
  some(:pool)        => "#b5ecfa"
  some(:school)      => "#fbf09a"
  some(:workshops)   => "#c4ad92"
  some(:gym)         => "#f6a9a5"
  some(:theater)     => "#8a4475"
  some(:flying_hall) => "#7fc1f7"
  some(:observatory) => "#5651a8"
}

pub const ink: Literal = "#2b3550"
pub const slate: Literal = "#56648a"
pub const steel: Literal = "#97a3b8"
pub const silver: Literal = "#dfe5ee"
pub const white: Literal = "#ffffff"
pub const night: Literal = "#101a3a"
pub const wood: Literal = "#b07a45"
pub const bark: Literal = "#74492b"
pub const leaf: Literal = "#4fa653"
pub const dark_leaf: Literal = "#2f7d48"
pub const light_leaf: Literal = "#86c95c"
pub const water: Literal = "#2f9be0"
pub const glow: Literal = "#8ff0ee"
pub const red: Literal = "#dc4b42"
pub const orange: Literal = "#f58a2e"
pub const amber: Literal = "#f5b942"
pub const cream: Literal = "#fff3cf"
pub const teal: Literal = "#259c96"
pub const blue: Literal = "#3e68c4"
pub const violet: Literal = "#8d5bc7"
pub const pink: Literal = "#f591b8"
pub const magenta: Literal = "#ff3dc0"

// These two let the wall show through.
pub const highlight: Literal = "#ffffff50"
pub const shadow: Literal = "#2b355020"
