// The parcels that have no slot yet.
import icons { Icon }
import extra/sortable
import widgets/toasts
import ../board
import ../rules/autofill { estimate, fill_empty_slots }
import ../rules/clock
import ../rules/openings { soonest_delivery }
import ../rules/parcel { Parcel, ParcelId }
import ../words
import ./forms { AddButton }
import ./labels { ParcelLabel }
import ./moving
import ./parcel_form

pub view Waiting() {
  <section class="panel waiting" aria-label="Waiting parcels">
    <header>
      <h2>"Waiting for a slot"</h2>
      <AddButton on.click={parcel_form.open(none)}>"Add a parcel"</AddButton>
    </header>
    <sortable.Column board={moving.sorter} index={moving.waiting_list} label="Waiting for a slot">
      view row(id) { <WaitingParcel id={id}/> }
    </sortable.Column>
    if board.waiting.is_empty() {
      <p class="muted">"No parcel is waiting."</p>
    } else {
      <button class="primary autofill" on.click={fill_slots()}>
        <Icon name={icons.wand_sparkles}/>"Fill empty slots"
      </button>
      if board.waiting.any(id => not board.base.parcels[id].is_urgent)
          and board.routine_turn is :wait_for(first) {
        <p class="footnote">{words.waiting_for(board.base, first)}</p>
      }
    }
  </section>
}

view WaitingParcel(id: ParcelId) {
  parcel = board.base.parcels.get(id) else return

  <button class="plain entry" on.click={parcel_form.open(id)}>
    <ParcelLabel parcel={parcel}/>
    if estimate(board.base, board.plan, board.routine_turn, id) is some(flight) {
      <small class="outlook">"Could arrive by {clock.text(flight.delivers_at)}"</small>
    } else {
      <small class="outlook stuck">{why_stuck(id, parcel)}</small>
    }
  </button>
}

fn why_stuck(id: ParcelId, parcel: Parcel) -> Text {
  // Only one pairing was tried in each slot, and another may do no harm.
  if soonest_delivery(board.base, board.plan, board.flights, id) is not none {
    return "Might delay an urgent parcel"
  }

  energy = board.base.least_energy(parcel) else return "No aircraft can take it"
  in_range = board.base.batteries.values()
    .filter(battery => board.base.settings.keeps_reserve(battery.capacity(), energy))
  if in_range.is_empty() { return "Beyond every battery's range" }
  if not in_range.any(it => it.is_in_service) { return "No battery in service can take it" }
  "No empty slot will work"
}

fn fill_slots() {
  waiting_before = board.waiting.size
  board.change(day => day.plan = fill_empty_slots(day.base, day.plan))
  placed = waiting_before - board.waiting.size
  toasts.show(
    "Found a slot for {placed} of {waiting_before.with_noun("parcel", "parcels")}.",
    kind: if placed == waiting_before { :success } else { :warning },
  )
}
