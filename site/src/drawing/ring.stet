// One deck of the cutaway. Each kind of room is bent to the deck once, and then used wherever
// there's one like it.
import ../interiors/catalog { bare_frame, interior, styles_of }
import ../interiors/spots { spots_for }
import ../rules/census { Hour }
import ../rules/deck { Deck }
import ../rules/parts { Part }
import ./beds { Beds }
import ./geometry { Curve }
import ./paint { scramble, wall_color }
import ./residents { Residents }
import ./sketch { Sketch }

// A draft has only the walls and the beds, which are quick enough to redraw under a moving slider.
pub view Ring(
  index: Int,
  deck: Deck,
  headcounts: List<Int>,
  hour: Hour,
  is_draft: Bool,
  on.visit: Int,
) {
  live curve = Curve.of(deck)
  live outline = @curve.outline()

  if not is_draft {
    <Interiors
      index={index}
      parts={Part.all.filter(part => deck.rooms_of(part) > 0)}
      curve={@curve}
    />
  }
  <g class="deck" data-deck={index}>
    for slot, segment in deck.segments key slot {
      // Every other room is a mirror image. The second half of a double click is ignored, since the
      // first has brought some other room under the pointer.
      <g
        class="segment"
        role="presentation"
        data-slot={slot}
        data-part={segment?.part}
        transform="rotate({deck.angle_of(slot)}) scale({1 - slot % 2 * 2} 1)"
        on.click={if event.click_count <= 1 { on.visit(slot) }}
      >
        <path d={@outline} fill={wall_color(segment?.part)}/>
        if segment is some(room) {
          mix = scramble(index * 1000 + slot)
          if not is_draft {
            <use
              class="interior"
              href="#room-{index}-{room.part.name}-{mix % styles_of(room.part)}"
            />
          }
          if room.beds > 0 { <Beds count={room.beds} curve={@curve} mix={mix}/> }
          if not is_draft {
            <Residents spots={spots_for(room, headcounts[slot], hour)} curve={@curve} mix={mix}/>
          }
        } else if not is_draft {
          <use href="#vacant-{index}"/>
        }
      </g>
    }
  </g>
}

view Interiors(index: Int, parts: List<Part>, curve: Curve) {
  <defs>
    <g id="vacant-{index}"><Bent sketch={bare_frame} curve={curve}/></g>
    for part in parts {
      for style in 0..styles_of(part) {
        <g id="room-{index}-{part.name}-{style}">
          <Bent sketch={interior(part, style)} curve={curve}/>
        </g>
      }
    }
  </defs>
}

view Bent(sketch: Sketch, curve: Curve) {
  live layers = sketch.bent(curve)

  for at, layer in @layers key at {
    if layer.width is some(width) {
      <path
        d={layer.path}
        fill="none"
        stroke={layer.color}
        stroke-width={width}
        stroke-linejoin="round"
      />
    } else {
      <path d={layer.path} fill={layer.color}/>
    }
  }
}
