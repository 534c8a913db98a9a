// A table of the floor that each chosen part needs, and what it was given.
import fields
import extra/data_table { column }
import ../rules/deck { room_area }
import ../rules/parts { Part }
import ../rules/station { Station }
import ../words { people }
import ./swatch { Swatch }

// The floors are in square meters.
pub data FloorRow {
  part: Part,
  label: Text,
  serves: Int,
  needed: Int,
  given: Int,
  rooms: Int,
  missing: Int,
}

pub FloorRow is fields.Fields

fn row_for(station: Station, part: Part) -> FloorRow {
  for_everyone = (station.design.population * room_area).ceil_div(part.serves)
  FloorRow {
    part,
    label: part.label,
    serves: part.serves,
    needed: station.design.count_of(part).map(count => count * room_area) else for_everyone,
    given: station.rooms_built(part) * room_area,
    rooms: station.rooms_built(part),
    missing: station.rooms_missing(part),
  }
}

pub view FloorTable(station: Station) {
  live columns = [
    column("label", "Part"),
    column("serves", "One room serves"),
    column("needed", "Floor needed"),
    column("given", "Floor given"),
    column("rooms", "Rooms built"),
    column("missing", "Left out"),
  ]
  live rows = station.design.parts.map(part => row_for(station, part))
  live table = data_table.table(@rows, row => row.label, @columns)

  <data_table.Table
    table={@table}
    label="Floor"
    class="floor-table pin-first"
    empty="Choose some parts to see their floor."
    cards={false}
  >
    view cell(row, field) {
      match field {
        "label" => <span><Swatch part={row.part}/>{row.label}</span>
        "serves" => "{people(row.serves)}"
        "needed" => "{row.needed.with_commas()} m²"
        "given" => <span class.short={row.missing > 0}>"{row.given.with_commas()} m²"</span>
        "rooms" => "{row.rooms}"
        else => <span class.short={row.missing > 0}>"{row.missing}"</span>
      }
    }
  </data_table.Table>
}
