// The table of batteries, with the condition and the range of each.
import fields
import extra/data_table { column }
import ../board
import ../rules/battery { Battery, BatteryId }
import ../rules/clock
import ../rules/forecast { battery_outlook }
import ../rules/reach { reach, usual_weight }
import ../rules/wind { Compass }
import ../words
import ./battery_form { BatteryForm }
import ./forms { AddButton, RowName }
import ./reading_form { ReadingForm }

data Row {
  id: Int,
  name: Text,
  health: Int,
  capacity: Int,
  charge: Int,
  reading: Int?,
  range: Int,
  flights: Int,
  wear: Int,
  full_at: Int?,
}

Row is fields.Fields

fn row_of(id: BatteryId, battery: Battery) -> Row {
  at_dusk = battery_outlook(board.base, board.flights, id, Int.max_value())
  Row {
    id: Int(id),
    name: battery.name,
    health: battery.health,
    capacity: battery.capacity(),
    charge: battery.opening_charge,
    reading: board.base.current_reading(id).map(it => Int(it.charge)),
    range: Compass.all.map(bearing => reach(board.base, battery.capacity(), bearing)).min() else 0,
    flights: board.flights.count(flight => flight.is_ready() and flight.pairing.battery == id),
    wear: battery.capacity() - at_dusk.capacity,
    full_at: if battery.is_in_service { at_dusk.full_at } else { none },
  }
}

pub view Batteries() {
  var is_adding = false
  var edited: BatteryId? = none
  var being_read: BatteryId? = none
  live columns = [
    column("name", "Battery"),
    column("health", "Health (%)", width: 108),
    column("capacity", "Holds (Wh)", width: 112),
    column("charge", "First charge (%)", width: 144),
    column("reading", "Reading", width: 208),
    column("range", "Range (km)", width: 116),
    column("flights", "Ready flights", width: 124),
    column("wear", "Wear today (Wh)", width: 150),
    column("full_at", "Full from", width: 112),
  ]
  live table = data_table.table(
    board.base.batteries.map((id, it) => row_of(id, it)),
    row => "{row.id}",
    @columns,
    is_paged: false,
  )

  <section class="panel" aria-label="Batteries">
    <header>
      <h2>"Batteries"</h2>
      <AddButton on.click={@is_adding = true}>"Add a battery"</AddButton>
    </header>
    <data_table.Table table={@table} label="Batteries" empty="There are no batteries yet.">
      view cell(row, field) {
        match field {
          "name" => <RowName name={row.name} on.click={@edited = BatteryId(row.id)}/>
          "reading" => <ReadingCell row={row} on.enter={@being_read = BatteryId(row.id)}/>
          "full_at" => "{row.full_at.map(clock.text) else "Out of service"}"
          else => "{@table.cell_text(row, field)}"
        }
      }
    </data_table.Table>
    <p class="footnote">
      "A reading is the charge that a battery shows now, and counts until it next launches. "
      "Click a battery to record its condition. Its range is the farthest clinic that it can take "
      "{words.kilograms(usual_weight)} to, in any direction in today's wind, and return above the reserve."
    </p>
  </section>
  if @is_adding {
    <BatteryForm id={none} saved={none} on.close={@is_adding = false}/>
  }
  if @edited is some(id) {
    <BatteryForm id={id} saved={board.base.batteries.get(id)} on.close={@edited = none}/>
  }
  if @being_read is some(id) {
    <ReadingForm id={id} on.close={@being_read = none}/>
  }
}

view ReadingCell(row: Row, on.enter) {
  <span>
    if board.base.current_reading(BatteryId(row.id)) is some(reading) {
      <span class="reading">"{reading.charge}% at {clock.text(reading.at)}"</span>
    }
    <button class="small enter" aria-label="Enter the charge of {row.name}" on.click={on.enter()}>
      "Enter"
    </button>
  </span>
}
