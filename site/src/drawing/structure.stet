// All that holds the rooms: the hulls, the spokes and their lifts, the solar panels and the axle.
import ../rules/deck { deck_height }
import ../rules/hull { Level, Wheel, hub_radius }
import ./geometry { sector, units_a_meter }
import ./paint { amber, cream, ink, silver, slate, steel }

// A wheel's hull reaches from the `inner` radius to the `outer`.
data Band { inner: Int, outer: Int }

fn bands(levels: [Level]) -> List<Band> {
  Wheel.all.filter_map(wheel => {
    floors = levels.filter(level => level.name.wheel == wheel).map(level => level.radius)
    (highest, lowest) = (try floors.min(), try floors.max())
    Band { inner: (highest - deck_height) * units_a_meter, outer: lowest * units_a_meter + 6 }
  })
}

pub view Structure(levels: List<Level>) {
  hulls = bands(levels)

  <SolarPanels gap={Band { inner: hulls[1].outer, outer: hulls[0].inner }}/>
  for angle in 45..360 by 90 {
    <g transform="rotate({angle})">
      <Spoke from={hub_radius * units_a_meter} to={hulls[0].inner}/>
    </g>
  }
  <Shield radius={hulls[0].outer + 16}/>
  for at, band in hulls key at { <Hull band={band}/> }
  <Axle/>
}

view Hull(band: Band) {
  (middle, depth) = ((band.inner + band.outer) / 2, band.outer - band.inner)

  <g fill="none">
    <circle r={middle} stroke={silver} stroke-width={depth + 16}/>
    <circle r={middle} stroke={steel} stroke-width={depth + 16} stroke-dasharray="1.5 38"/>
    <circle r={middle} stroke={ink} stroke-width={depth}/>
  </g>
}

// Blocks of slag round the rim keep out radiation, and carry the navigation lights.
view Shield(radius: Int) {
  blocks = radius / 8

  <circle
    r={radius}
    fill="none"
    stroke="#66728c"
    stroke-width="14"
    pathLength={blocks * 10}
    stroke-dasharray="9.4 0.6"
  />
  for angle in 0..360 by 30 {
    <g
      transform="rotate({angle}) translate(0 {radius})"
      fill={if angle % 60 == 0 { "#ff7a66" } else { "#8ff0b0" }}
    >
      <path d="M-7 0L-2 20H2L7 0Z" fill={silver}/>
      <circle cy="23" r="10" opacity="0.2"/>
      <circle cy="23" r="4"/>
    </g>
  }
}

view Spoke(from: Int, to: Int) {
  <g fill="none">
    <path d="M0 {from}V{to}" stroke={silver} stroke-width="50"/>
    <path d="M0 {from}V{to}" stroke={ink} stroke-width="38"/>
    <path d="M0 {from}V{to}" stroke="#46547a" stroke-width="30" stroke-dasharray="2 10"/>
    <path d="M-15 {from}V{to}M15 {from}V{to}" stroke={steel} stroke-width="1.5"/>
  </g>
  <g transform="translate(0 {to - 70})">
    <rect x="-14" width="28" height="34" rx="5" fill={amber}/>
    <path d="M-10 5h9v24h-9zM1 5h9v24h-9z" fill={cream}/>
  </g>
}

// The panels hang between the spokes, just inside the rim.
view SolarPanels(gap: Band) {
  outer = F64(gap.outer - 28)
  inner = outer - F64((gap.outer - gap.inner) * 2 / 5)
  middle = (inner + outer) / 2.0

  for quarter in 0..360 by 90 {
    for angle in -30..=30 by 10 {
      <g transform="rotate({quarter + angle})">
        <path d="M0 {gap.inner}V{gap.outer}" stroke={slate} stroke-width="2"/>
        <path
          d="{sector(inner, middle, -4.2, 0.0)}{sector(inner, middle, 0.0, 4.2)}{sector(middle, outer, -4.2, 0.0)}{sector(middle, outer, 0.0, 4.2)}"
          fill="#182f66"
          stroke="#4569b8"
          stroke-width="1.5"
        />
      </g>
    }
  }
}

// Ships come in through the iris at the axle.
view Axle() {
  <circle r="122" fill="#b7c1d2"/>
  <circle r="96" fill={ink}/>
  <circle r="86" fill="none" stroke={amber} stroke-width="10" pathLength="48" stroke-dasharray="1"/>
  <circle r="72" fill={silver}/>
  for angle in 0..360 by 45 {
    <g transform="rotate({angle})">
      <path d="M0 16Q34 26 36 62" fill="none" stroke={steel} stroke-width="2.5"/>
      <circle cy="109" r="4" fill={ink}/>
    </g>
  }
  <circle r="17" fill={ink}/>
}
