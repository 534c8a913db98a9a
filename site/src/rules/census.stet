// Says where everyone is. Each person who has a bed is in exactly one room.
import ./parts { Part }
import ./station { Station }

pub type Hour = day | night

// No room but a bedroom has more people than this in it at once.
pub const most_visitors = 5

// Gives the number of people in each segment of each deck.
pub fn headcounts(station: Station, hour: Hour) -> List<List<Int>> {
  segments = station.decks.flat_map(deck => deck.segments)
  places = segments.map(segment => places_in(segment?.part, hour))
  beds: List<Int> = segments.map(segment => segment?.beds else 0)

  awake = if hour == :day { beds.sum() * 2 / 3 } else { beds.sum() / 16 }
  out = min(awake, places.sum())
  (visiting, at_home) = (share_out(out, places), share_out(beds.sum() - out, beds))

  var counts = List<List<Int>>(), start = 0
  for deck in station.decks {
    counts.push(
      List.filled_by(deck.segments.size, slot => visiting[start + slot] + at_home[start + slot])
    )
    start += deck.segments.size
  }

  counts
}

// At night there's only a watch on the vital rooms.
fn places_in(segment: Part?, hour: Hour) -> Int {
  part = segment else return 0
  if part == :bedrooms { return 0 }
  if hour == :day { most_visitors } else if part.is_vital { 1 } else { 0 }
}

// Shares people among rooms in proportion to the places in each.
fn share_out(people: Int, places: [Int]) -> List<Int> {
  whole = max(places.sum(), 1)
  var shares = List<Int>(), carried = 0
  for count in places {
    due = people * count + carried
    shares.push(due / whole)
    carried = due % whole
  }

  shares
}
