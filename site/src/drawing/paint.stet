// The colors of the cutaway.
import ../rules/parts { Part }

// Each part has walls of its own color, which is also its key in the lists.
pub table wall_color(part: Part?) -> Literal {
  none               => "#161e35"
  some(:bedrooms)    => "#fbdcae"
  some(:air_works)   => "#a9d6cf"
  some(:water_tanks) => "#8fa9d0"
  some(:farms)       => "#e9b9e4"
  some(:reactor)     => "#e8c23f"
  some(:docks)       => "#6f7f9e"
  some(:clinic)      => "#f1faf8"
  some(:canteens)    => "#f5a873"
  some(:orchards)    => "#cdeeb9"
  some(:pool)        => "#b5ecfa"
  some(:school)      => "#fbf09a"
  some(:workshops)   => "#c4ad92"
  some(:gym)         => "#f6a9a5"
  some(:theater)     => "#8a4475"
  some(:flying_hall) => "#7fc1f7"
  some(:observatory) => "#5651a8"
}
