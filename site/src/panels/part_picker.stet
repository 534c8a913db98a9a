// The list of parts to choose from. Each shows its range of gravity against that of the decks.
import ../drawing/paint { wall_color }
import ../rules/gravity { Gravity }
import ../rules/parts { Comfort, Part }
import ../state
import ../words { range_of }
import ./count_field { CountField }

// The bars run from no gravity to a little more than any part can bear.
const bar_end = 170

pub view PartPicker() {
  <Group legend="Vital parts" parts={Part.all.filter(part => part.is_vital)}/>
  <Group legend="Comforts" parts={Part.all.filter(part => not part.is_vital)}/>
  <small class="muted">
    "A bar is the gravity that a part allows, and each tick is one of your decks. Kept rooms get their floor first, and then vital parts."
  </small>
}

view Group(legend: Str, parts: List<Part>) {
  <fieldset>
    <legend>{legend}</legend>
    for part in parts {
      <div class="choice" data-choice={part}>
        <label>
          <input
            type="checkbox"
            checked={state.wanted.parts.has(part)}
            on.change={state.choose(part, checked)}
          />
          {part.label}
        </label>
        <RangeBar part={part} gravities={state.grown.decks.map(deck => deck.gravity)}/>
        <small>{range_of(part)}</small>
        if Comfort.of(part) is some(comfort) { <CountField part={comfort}/> }
      </div>
    }
  </fieldset>
}

view RangeBar(part: Part, gravities: List<Gravity>) {
  <svg viewBox="-2 0 {bar_end + 4} 12" preserveAspectRatio="none" aria-hidden="true">
    <rect y="5.5" width={bar_end} height="1" fill="#344163"/>
    <rect
      class="allowed"
      x={part.lightest}
      y="3"
      width={part.heaviest - part.lightest}
      height="6"
      fill={wall_color(part)}
    />
    for at, gravity in gravities key at {
      <path class.suits={part.allows(gravity)} d="M{gravity} 0v12"/>
    }
  </svg>
}
