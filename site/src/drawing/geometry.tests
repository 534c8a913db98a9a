import ../interiors/bedroom { bunk }
import ./survey { Wedge, bed_at, corners_of, first_overlap, slack }

// No deck is nearer the axle than 21 m, or further than 250 m.
test "on a deck of any radius, the segments are clear of each other and of the next deck" {
  radius = each(21..=250)
  deck = Deck(radius, 30)
  corners = corners_of(Curve.of(deck).outline())
  walls = List.filled_by(
    deck.segments.size,
    slot => Wedge.around(corners, "rotate({deck.angle_of(slot)})"),
  )
  expect first_overlap(walls) is none
  for wall in walls {
    expect wall.outer.is_near(F64(radius * 10), slack) and 70.0 < wall.outer - wall.inner <= 80.0

    // That's a room's 16 m, less its bulkheads.
    expect (2.0 * wall.spread).to_radians() * wall.outer > 155.0
  }
}

test "on a deck of any radius, a full bedroom's beds are inside it and clear of each other" {
  curve = Curve.of(Deck(each(21..=250), 30))
  walls = Wedge.around(corners_of(curve.outline()), "")
  beds = List.filled_by(16, index => bed_at(curve.fit(bunk(index))))
  expect first_overlap(beds) is none
  for bed in beds {
    expect walls.holds(bed)

    // A bed narrows toward the axle, but never to less than 1.8 m.
    expect (2.0 * bed.spread).to_radians() * bed.outer > 18.0
  }
}
