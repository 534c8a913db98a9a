// The stars and the planet behind the station.
import random

data Star { x: Int, y: Int, size: F64, brightness: F64 }

const stars = scatter_stars(260)

fn scatter_stars(count: Int) -> List<Star> {
  var rng = random.new(7), scattered = List<Star>()
  for _ in 0..count {
    (x, y) = (rng.below(1000), rng.below(1000))
    scattered.push(Star {
      x,
      y,
      size: F64(rng.between(4, 12)) / 10.0,
      brightness: F64(rng.between(2, 8)) / 10.0,
    })
  }

  scattered
}

pub view Sky() {
  <svg class="sky" viewBox="0 0 1000 1000" preserveAspectRatio="xMidYMax slice" aria-hidden="true">
    <radialGradient id="planet">
      <stop offset="0.70" stop-color="#0b1c3d"/>
      <stop offset="0.88" stop-color="#14396e"/>
      <stop offset="0.935" stop-color="#2a6cb0"/>
      <stop offset="0.946" stop-color="#9bd8ff"/>
      <stop offset="0.954" stop-color="#3d8ae0" stop-opacity="0.35"/>
      <stop offset="1" stop-color="#2a6cb0" stop-opacity="0"/>
    </radialGradient>
    for at, star in stars key at {
      <circle cx={star.x} cy={star.y} r={star.size} fill="#dfe9ff" opacity={star.brightness}/>
    }
    <circle cx="1000" cy="1900" r="1280" fill="url(#planet)"/>
  </svg>
}
