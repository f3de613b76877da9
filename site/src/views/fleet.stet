// The table of aircraft.
import fields
import extra/data_table { column }
import ../board
import ../rules/aircraft { Aircraft, AircraftId }
import ../rules/clock
import ../rules/forecast { aircraft_ready_at }
import ../words
import ./aircraft_form { AircraftForm }
import ./forms { AddButton, RowName }

data Row {
  id: Int,
  name: Text,
  max_load: Int,
  airspeed: Int,
  power: Int,
  max_wind: Int,
  flights: Int,
  free_at: Int?,
}

Row is fields.Fields

fn row_of(id: AircraftId, airframe: Aircraft) -> Row {
  free_at = aircraft_ready_at(board.base, board.flights, id, Int.max_value())
  Row {
    id: Int(id),
    name: airframe.name,
    max_load: airframe.max_load,
    airspeed: airframe.airspeed,
    power: airframe.cruise_power,
    max_wind: airframe.max_wind,
    flights: board.flights.count(flight => flight.is_ready() and flight.pairing.aircraft == id),
    free_at: if airframe.is_in_service { free_at } else { none },
  }
}

pub view Fleet() {
  var is_adding = false
  var edited: AircraftId? = none
  live columns = [
    column("name", "Aircraft"),
    column("max_load", "Carries"),
    column("airspeed", "Speed (km/h)"),
    column("power", "Power (W)"),
    column("max_wind", "Wind limit (km/h)"),
    column("flights", "Ready flights"),
    column("free_at", "Free from"),
  ]
  live table = data_table.table(
    board.base.aircraft.map((id, it) => row_of(id, it)),
    row => "{row.id}",
    @columns,
    is_paged: false,
  )

  <section class="panel" aria-label="Aircraft">
    <header>
      <h2>"Aircraft"</h2>
      <AddButton on.click={@is_adding = true}>"Add an aircraft"</AddButton>
    </header>
    <data_table.Table table={@table} label="Aircraft" empty="There are no aircraft yet.">
      view cell(row, field) {
        match field {
          "name" => <RowName name={row.name} on.click={@edited = AircraftId(row.id)}/>
          "max_load" => "{words.kilograms(row.max_load)}"
          "free_at" => "{row.free_at.map(clock.text) else "Out of service"}"
          else => "{@table.cell_text(row, field)}"
        }
      }
    </data_table.Table>
    <p class="footnote">"Click an aircraft to change it, or to take it out of service."</p>
  </section>
  if @is_adding {
    <AircraftForm id={none} saved={none} on.close={@is_adding = false}/>
  }
  if @edited is some(id) {
    <AircraftForm id={id} saved={board.base.aircraft.get(id)} on.close={@edited = none}/>
  }
}
