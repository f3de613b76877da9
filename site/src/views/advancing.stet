// The question that's asked before Now passes ready flights.
import ../board
import ../rules/clock
import ./other_tab

// It asks again if another tab has changed which flights they are, and refuses if one has moved
// Now.
pub fn may_advance_to(minute: Int) -> Bool {
  var agreed = List<Text>()
  loop {
    missed = board.flights
      .filter(it => it.is_ready() and it.launches_at < minute)
      .map(it => "{board.base.parcels[it.pairing.parcel].clinic} at {clock.text(it.launches_at)}")
    if missed.all(it => agreed.has(it)) { return true }
    question = "Move Now to {clock.text(minute)}?"
    fate = if missed.size == 1 { "its slot" } else { "their slots" }
    detail = "{missed.join(", ")} would miss {fate}, and be held."
    is_agreed = await other_tab.confirm(() => board.base.now(), question, detail, "Go on")
    if not is_agreed { return false }
    agreed = missed
  }
}
