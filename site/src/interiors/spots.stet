// Where people go in each kind of room, and what they do there.
import ../drawing/sketch { Point }
import ../rules/census { Hour, capacity, most_visitors }
import ../rules/design { Room }
import ../rules/parts { Part }
import ./bedroom { bunk }
import ./furniture { upstairs }

pub type Pose = stand | walk | sit | reach | swim | fly | sleep

pub data Spot { pose: Pose, point: Point, faces_left: Bool = false }

// Finds a spot for each of the people in a room.
pub fn spots_for(room: Room, people: Int, hour: Hour) -> List<Spot> {
  require 0 <= people <= capacity(room)
  claim result.size == people
  claim never panics

  favorites = favorite_spots(room.part)
  if room.part != :bedrooms { return favorites[..people] }

  // By day, those who are in bed work the night shift.
  awake = if hour == :day { min(people, favorites.size) } else { 0 }
  asleep = people - awake
  favorites[..awake]
    + List.filled_by(asleep, at => Spot { pose: :sleep, point: bunk(at * room.beds / asleep) })
}

// These two are named for the way that the person faces.
fn right(pose: Pose, x: Int, y: Int = 0) -> Spot { Spot { pose, point: (x, y) } }

fn left(pose: Pose, x: Int, y: Int = 0) -> Spot { Spot { pose, point: (x, y), faces_left: true } }

// The spots of a room are taken in this order.
fn favorite_spots(part: Part) -> List<Spot> {
  up = upstairs
  match part {
    :bedrooms => [right(:stand, 78), left(:walk, 80, up), left(:stand, 90)]
    :air_works => [
      right(:reach, 135), left(:reach, 82), right(:walk, 100), left(:stand, 24), right(:walk, 42),
    ]
    :water_tanks => [
      right(:reach, 134), left(:stand, 47), right(:walk, 89), right(:walk, 20), left(:stand, 110),
    ]
    :farms => [
      left(:reach, 68),
      right(:reach, 92, up),
      right(:walk, 91),
      left(:stand, 69, up),
      right(:reach, 79, 15),
    ]
    :reactor => [
      left(:reach, 27), right(:stand, 133), right(:walk, 39), left(:stand, 121),
      right(:reach, 40, 49),
    ]
    :docks => [
      right(:reach, 138), left(:walk, 23), right(:stand, 80, 36), left(:stand, 151, 10),
      left(:sit, 96, 32),
    ]
    :clinic => [
      right(:sit, 24),
      left(:stand, 57),
      left(:reach, 57, up),
      right(:sit, 90),
      left(:walk, 124),
    ]
    :canteens => [
      right(:reach, 42), right(:sit, 63), left(:sit, 93), left(:sit, 143), right(:sit, 113),
    ]
    :orchards => [
      left(:reach, 44, 7), left(:sit, 104, 7), right(:walk, 68, 7), left(:reach, 146, 7),
      right(:walk, 12, 7),
    ]
    :pool => [
      right(:swim, 68, 24), right(:reach, 34, 44), left(:swim, 114, 24), left(:sit, 131, 20),
      left(:swim, 38, 24),
    ]
    :school => [
      left(:reach, 51),
      left(:sit, 79),
      left(:sit, 105),
      left(:reach, 83, up),
      left(:sit, 131),
    ]
    :workshops => [
      left(:reach, 53),
      right(:stand, 98),
      left(:walk, 44, up),
      right(:walk, 82),
      left(:stand, 122),
    ]
    :gym => [
      right(:reach, 116, 10), right(:reach, 26, 38), right(:reach, 68, 2), left(:walk, 134, 2),
      right(:walk, 98, 2),
    ]
    :theater => [
      right(:reach, 33, 8), left(:sit, 101), left(:sit, 133, 14), left(:sit, 117, 7),
      left(:stand, 48, 8),
    ]
    :flying_hall => [
      right(:fly, 36, 32), left(:fly, 98, 52), right(:fly, 116, 28), right(:reach, 12, 4),
      left(:stand, 74, 4),
    ]
    :observatory => [
      right(:stand, 48), right(:reach, 126), left(:reach, 24), right(:stand, 104), right(:walk, 12),
    ]
  }
}

expect Part.all.all(part => part == :bedrooms or favorite_spots(part).size == most_visitors)

test "each sleeper has a bed that's really there, to themselves" {
  beds = each(1..=16)
  sleepers = spots_for(Room { part: :bedrooms, beds }, each(0..=beds), :night)
  bunks = List.filled_by(beds, index => bunk(index))
  expect sleepers.all(spot => bunks.has(spot.point))
  expect Set.of(sleepers.map(spot => spot.point)).size == sleepers.size
}
