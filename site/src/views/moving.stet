// Dragging parcels between the slots and the waiting list.
import extra/sortable
import ../board
import ../rules/parcel { ParcelId }
import ./pairing

// Each slot is a list of at most one parcel, and the waiting parcels are the list after those.
pub live waiting_list = board.plan.slots.size
live lists = board.plan.slots.map(filled => as_list(filled?.parcel)) + [board.waiting]

pub live sorter = sortable.board(@lists, id => id, id => clinic_of(id), on.move: move(value))

fn as_list(parcel: ParcelId?) -> List<ParcelId> {
  if parcel is some(id) { [id] } else { [] }
}

fn clinic_of(id: ParcelId) -> Text { board.base.parcels.get(id)?.clinic else "" }

fn move(moved: sortable.Move<ParcelId>) {
  slot = moved.to.list
  if slot == @waiting_list {
    board.change(day => day.take_off_board(moved.id))
  } else if board.plan.slot_of(moved.id) is some(from) {
    board.change(day => day.move_flight(from, slot))
  } else if not board.base.is_open(slot) {
    board.show_refusal(:closed_slot(slot))
  } else {
    // A waiting parcel still needs its aircraft and its battery.
    pairing.open_with(slot, moved.id)
  }
}
