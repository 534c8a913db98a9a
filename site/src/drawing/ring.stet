// One deck of the cutaway. Each kind of room is bent to the deck once, and then used wherever
// there's one like it.
import ../interiors/catalog { bare_frame, interior, styles_of }
import ../interiors/spots { spots_for }
import ../rules/census { Hour }
import ../rules/deck { Deck }
import ./beds { Beds }
import ./geometry { Curve }
import ./paint { scramble, wall_color }
import ./residents { Residents }
import ./sketch { Sketch }

pub view Ring(index: Int, deck: Deck, headcounts: List<Int>, hour: Hour, on.visit: Int) {
  live curve = Curve.of(deck)
  live parts = Set.of(deck.segments.filter_map(segment => segment?.part))

  <defs>
    <g id="vacant-{index}"><Bent sketch={bare_frame} wall={wall_color(none)} curve={@curve}/></g>
    for part in @parts {
      for style in 0..styles_of(part) {
        <g id="room-{index}-{part.name}-{style}">
          <Bent sketch={interior(part, style)} wall={wall_color(part)} curve={@curve}/>
        </g>
      }
    }
  </defs>
  <g class="deck" data-deck={index}>
    for slot, segment in deck.segments key slot {
      // Every other room is a mirror image. The second half of a double click is ignored, since the
      // first has brought some other room under the pointer.
      <g
        class="segment"
        data-slot={slot}
        data-part={segment?.part}
        transform="rotate({deck.angle_of(slot)}) scale({1 - slot % 2 * 2} 1)"
        on.click={if event.click_count <= 1 { on.visit(slot) }}
      >
        if segment is some(room) {
          mix = scramble(index * 1000 + slot)
          <use href="#room-{index}-{room.part.name}-{mix % styles_of(room.part)}"/>
          if room.beds > 0 { <Beds count={room.beds} curve={@curve} mix={mix}/> }
          <Residents spots={spots_for(room, headcounts[slot], hour)} curve={@curve} mix={mix}/>
        } else {
          <use href="#vacant-{index}"/>
        }
      </g>
    }
  </g>
}

view Bent(sketch: Sketch, wall: Literal, curve: Curve) {
  live layers = sketch.bent(curve)

  <path d={curve.outline()} fill={wall}/>
  for at, layer in @layers key at {
    if layer.width is some(width) {
      <path
        d={layer.path}
        fill="none"
        stroke={layer.color}
        stroke-width={width}
        stroke-linejoin="round"
      />
    } else {
      <path d={layer.path} fill={layer.color}/>
    }
  }
}
