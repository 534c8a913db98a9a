// The tiny people. A figure faces right with its feet at the origin. It takes its skin from `fill`,
// its hair from `stroke` and its clothes from `color`, so that one shape serves for everybody.
import ../interiors/spots { Pose, Spot }
import ./geometry { Curve }
import ./paint { amber, bark, blue, ink, leaf, orange, red, scramble, teal, violet, white }

// The sizes of these lists share no factor, so one number picks from all three independently.
const skins: List<Literal> = ["#efb68e", "#d6996a", "#a96c42", "#77482c"]

const hairs: List<Literal> = [
  "#231a1a",
  "#231a1a",
  bark,
  "#b8532a",
  "#c9a04a",
  "#9a9aa4",
  "#3d2a20",
]

const clothes: List<Literal> = [red, teal, blue, orange, violet, leaf, amber, "#d63f8c", "#1fa3d6"]

// Gives a figure's legs, its body and arms, and the middle of its head.
table figure(pose: Pose) -> (Str, Str, (F64, F64)) {
  :stand => ("M-1.2 -1v-7h2.4v7", "M-1 -8v-5h2v5M-2.8 -8L-1 -13M2.8 -8L1 -13", (0.0, -16.6))
  :walk  => ("M-3 -1L0 -8L2.4 -4.5L3 -1", "M-.8 -8v-5h1.6v5M-4 -9L0 -13L4 -10", (0.0, -16.6))
  :reach => ("M-2 -1L0 -8L2 -1", "M-.8 -8v-5h1.6v5M-3 -8L0 -13L4 -14L6 -20", (0.0, -16.6))
  :sit   => ("M0 -5.5h4.5v4.5", "M-.8 -6v-5h1.6v5M0 -11L2.5 -8.5H5", (0.0, -14.6))
  :swim  => ("M-13 3L-7 3L-13 6", "M-7 3L-1 1L-4 -3L-7 -2M-1 1L7 1.5", (1.5, -1.5))
  :fly   => ("M-11 1L-4 1L-11 4", "M-4 1L3 0L-1 -6M3 0L-1 6", (6.0, -1.0))
  :sleep => ("", "M-4 -6.5L-2 -8L9 -7.4L10 -6.5Z", (-7.5, -8.4))
}

pub view Figures() {
  for pose in Pose.all {
    (legs, body, (x, y)) = figure(pose)
    <g id="person-{pose.name}" stroke-width="2" stroke-linecap="round" stroke-linejoin="round">
      if pose == :fly {
        <path d="M4 0L-7 -15L-4 0L-7 13Z" fill={white} stroke="none"/>
      }
      <path d={legs} fill="none" stroke={ink}/>
      <path d={body} fill="none" stroke="currentColor"/>
      <circle cx={x} cy={y} r="2.6" stroke="none"/>
      <path d="M{x} {y}m-2.2 .5a2.3 2.3 0 0 1 3.6 -2.4" fill="none" stroke-width="1.5"/>
    </g>
  }
}

pub view Residents(spots: List<Spot>, curve: Curve, mix: Int) {
  for at, spot in spots key at {
    looks = scramble(mix + at)
    <use
      class="resident"
      href="#person-{spot.pose.name}"
      transform={placement(spot, curve)}
      fill={skins[looks % skins.size]}
      stroke={hairs[looks % hairs.size]}
      color={clothes[looks % clothes.size]}
    />
  }
}

fn placement(spot: Spot, curve: Curve) -> Text {
  if spot.pose == :sleep { return curve.fit(spot.point) }
  if spot.faces_left { "{curve.stand(spot.point)} scale(-1 1)" } else { curve.stand(spot.point) }
}
