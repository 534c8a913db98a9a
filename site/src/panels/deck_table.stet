// A table of what's on each deck.
import fields
import extra/data_table { column }
import ../rules/deck { Deck }
import ../rules/gravity { Gravity }
import ../rules/parts { Part }
import ../rules/station { Station }
import ../words { in_g }
import ./swatch { Swatch }

pub data DeckRow { index: Int, name: Text, radius: Int, gravity: Gravity, used: Int }
pub DeckRow is fields.Fields

fn rows_of(station: Station) -> List<DeckRow> {
  List.filled_by(station.decks.size, index => {
    deck = station.decks[index]
    used = deck.segments.size - deck.vacancies()
    DeckRow {
      index,
      name: station.levels[index].name.label,
      radius: deck.radius,
      gravity: deck.gravity,
      used,
    }
  })
}

pub view DeckTable(station: Station) {
  live columns = [
    column("name", "Deck"),
    column("radius", "Radius"),
    column("gravity", "Gravity"),
    column("used", "Segments used"),
    column("rooms", "Rooms", cell_class: "wrap", has_data: false),
  ]
  live table = data_table.table(rows_of(station), row => row.name, @columns)

  <data_table.Table table={@table} label="Decks" class="deck-table">
    view cell(row, field) {
      deck = station.decks.get(row.index) else return
      match field {
        "name" => "{row.name}"
        "radius" => "{row.radius} m"
        "gravity" => "{in_g(row.gravity)}"
        "used" => "{row.used} of {deck.segments.size}"
        else => <Rooms deck={deck}/>
      }
    }
  </data_table.Table>
}

view Rooms(deck: Deck) {
  <span class="tally">
    if deck.vacancies() == deck.segments.size { "None" }
    for part in Part.all if deck.rooms_of(part) > 0 {
      <span><Swatch part={part}/>"{part.label} {deck.rooms_of(part)} "</span>
    }
  </span>
}
