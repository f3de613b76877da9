// The table of all the day's parcels, whether or not they have a slot.
import fields
import extra/data_table { column }
import ../board
import ../rules/clock
import ../rules/forecast { flight_of }
import ../rules/parcel { Parcel, ParcelId }
import ../words
import ./forms { AddButton, RowName }
import ./parcel_form

data Row {
  id: Int,
  clinic: Text,
  contents: Text,
  is_urgent: Bool,
  weight: Int,
  distance: Int,
  route: Text,
  status: Text,
  arrives_at: Int?,
}

Row is fields.Fields

fn row_of(id: ParcelId, parcel: Parcel) -> Row {
  flight = flight_of(board.all_flights, id)
  status = match flight {
    some(back) if back.stage is :landed(_) => "Landed at {clock.text(back.lands_at)}"
    some(away) if away.stage != :planned => "Flying since {clock.text(away.launches_at)}"
    some(ready) if ready.is_ready() => "Ready for {clock.text(ready.launches_at)}"
    some(held) => "Held at {clock.text(held.launches_at)}"
    none => "Waiting"
  }

  Row {
    id: Int(id),
    clinic: parcel.clinic,
    contents: parcel.contents,
    is_urgent: parcel.is_urgent,
    weight: parcel.weight,
    distance: parcel.distance,
    route: words.route(parcel),
    status,
    arrives_at: if flight is some(it) and it.arrives() { it.delivers_at } else { none },
  }
}

pub view Parcels() {
  live columns = [
    column("clinic", "Clinic"),
    column("contents", "Contents"),
    column("is_urgent", "Priority"),
    column("weight", "Weight"),
    column("distance", "Distance"),
    column("status", "Status"),
    column("arrives_at", "Arrives"),
  ]
  live table = data_table.table(
    board.base.parcels.map((id, it) => row_of(id, it)),
    row => "{row.id}",
    @columns,
    is_paged: false,
  )

  <section class="panel" aria-label="Parcels">
    <header>
      <h2>"Parcels"</h2>
      <AddButton on.click={parcel_form.open(none)}>"Add a parcel"</AddButton>
    </header>
    <data_table.Table table={@table} label="Parcels" empty="There are no parcels yet.">
      view cell(row, field) {
        match field {
          "clinic" => <RowName name={row.clinic} on.click={parcel_form.open(ParcelId(row.id))}/>
          "is_urgent" => if row.is_urgent {
            <span class="badge urgent">"Urgent"</span>
          } else {
            "Routine"
          }
          "weight" => "{words.kilograms(row.weight)}"
          "distance" => "{row.route}"
          "arrives_at" => "{row.arrives_at.map(clock.text) else "–"}"
          else => "{@table.cell_text(row, field)}"
        }
      }
    </data_table.Table>
    <p class="footnote">"Click a parcel to change or remove it."</p>
  </section>
}
