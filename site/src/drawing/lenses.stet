// The ways of seeing the station. All but the day lay a tint over each segment.
import ../rules/census { Hour }
import ../rules/deck { Deck }
import ../rules/gravity { Gravity }
import ../rules/parts { Part }
import ../rules/vector { Vector }
import ../words { hundredths }
import ./geometry { Curve, ceiling, written }
import ./paint { night }

pub table Lens | label: Str | hour: Hour | caption: Str {
  day          | "Day"      | :day       | "Every bed and resident is drawn. Choose a room to visit or keep it."
  night        | "Night"    | :night     | "Everyone is in bed, but for the watch on the vital rooms."
  gravity      | "Gravity"  | :day       | "Gravity in g, where Earth has 1.00. Down is away from the axle."
  weight       | "Weight"   | :day       | "Each room’s weight in tonnes:"
}

data Tint { hue: Int, lightness: Int, opacity: F64 = 0.88, figure: Text? = none }

fn Lens.tint(self, part: Part?, gravity: Gravity) -> Tint? {
  match self {
    :day => none
    :night if part == :bedrooms => Tint { hue: 232, lightness: 34, opacity: 0.55 }
    :night if (try part).is_vital => none
    :night => Tint { hue: 228, lightness: 15, opacity: 0.8 }
    :gravity => Tint {
      hue: max(265 - gravity * 17 / 10, 0),
      lightness: 70,
      figure: hundredths(gravity),
    }
    :weight => weight_tint((try part).tonnes)
  }
}

fn weight_tint(tonnes: Int) -> Tint {
  Tint { hue: 50 - tonnes / 16, lightness: 94 - tonnes / 20, figure: "{tonnes}" }
}

const weights = Set.of(Part.all.map(part => part.tonnes)).keys().sorted()

// On a large ring the figures on the rooms are too small to read.
pub view WeightKey() {
  <span class="weight-key" role="list" aria-label="Key from color to tonnes">
    for tonnes in weights {
      tint = weight_tint(tonnes)
      <span role="listitem" style.background-color="hsl({tint.hue} 75% {tint.lightness}%)">
        "{tonnes}"
      </span>
    }
  </span>
}

// The figures are turned back by the wheel's `turn`, which keeps them level.
pub view Tints(decks: List<Deck>, lens: Lens, turn: F64) {
  for index, deck in decks key index {
    curve = Curve.of(deck)
    outline = curve.outline()
    <g
      data-tints={index}
      pointer-events="none"
      font-family="sans-serif"
      font-size="28"
      font-weight="600"
      text-anchor="middle"
      fill={night}
    >
      for slot, segment in deck.segments key slot {
        tint = lens.tint(segment?.part, deck.gravity) else continue
        <path
          d={outline}
          transform="rotate({deck.angle_of(slot)})"
          fill="hsl({tint.hue} 75% {tint.lightness}%)"
          fill-opacity={tint.opacity}
        />
        if tint.figure is some(figure) {
          middle = Vector.polar(curve.radius - F64(ceiling / 2), deck.angle_of(slot))
          <text y="10" transform="translate({written(middle)}) rotate({-turn})">{figure}</text>
        }
      }
    </g>
  }
}
