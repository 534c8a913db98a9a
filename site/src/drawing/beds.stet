// Every bed is an element of its own, so the beds on the page can be counted.
import ../interiors/bedroom { bunk }
import ./geometry { Curve }
import ./paint { bark, blue, orange, red, teal, violet, white }

const blankets: List<Literal> = [red, teal, blue, orange, violet]

pub view BedShape() {
  <g id="bed">
    <path d="M-12 0v-15M12 0v-15M-12 -2.5h24" stroke={bark} stroke-width="1.4"/>
    <path d="M-11.3 -3.2v-3q3 -2 6 0v1H11.3v2z" fill={white}/>
    <rect x="-4" y="-6.8" width="15.3" height="4" rx="1.2"/>
  </g>
}

// The blankets of a room are all one color, which `mix` picks.
pub view Beds(count: Int, curve: Curve, mix: Int) {
  <g fill={blankets[mix % blankets.size]}>
    for index in 0..count {
      <use class="bed" href="#bed" transform={curve.fit(bunk(index))}/>
    }
  </g>
}
