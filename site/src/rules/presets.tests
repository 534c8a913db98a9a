import ./balance { counterweight }
import ./station { grow }

test "each preset adds up, and is in balance" {
  station = grow(Preset.all[each(0..Preset.all.size)].design())
  expect station.left_out.is_empty() and station.unhoused == 0
  expect counterweight(station.decks) < 1.0
}
