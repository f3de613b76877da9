// The menu of changes to the whole day.
import icons { Icon }
import widgets/dialog
import widgets/menus
import ../board
import ../rules/day { stragglers }
import ../rules/sample

pub view DayMenu() {
  <menus.Menu class="ghost icon" aria-label="More">
    view label() { <Icon name={icons.ellipsis}/> }
    <menus.MenuItem on.click={start_next_day()}>"Start the next day…"</menus.MenuItem>
    <menus.MenuItem on.click={board.change(day => day.empty_slots())}>
      "Empty every slot"
    </menus.MenuItem>
    <menus.MenuItem on.click={load_sample()}>"Load the sample morning…"</menus.MenuItem>
  </menus.Menu>
}

action start_next_day() {
  skip if running

  if board.refuses(day => day.refuse_if_in_air()) { return }
  detail = "Parcels that were launched are removed as delivered, and the others wait for a slot. "
    + "Every battery starts full, so check each one's health and charge."
    + straggler_warning()
  if await may_replace_day("Start the next day?", detail, "Start") {
    board.change(day => day.start_next())
  }
}

// It refuses if another tab has changed the day while the question was open.
fn may_replace_day(question: Str, detail: Str, accept: Str, is_destructive: Bool = false) -> Bool {
  asked_about = copy board.whole_day
  await dialog.confirm(question, detail: detail, accept: accept, is_destructive: is_destructive)
    and not board.is_overtaken(asked_about, board.whole_day)
}

fn straggler_warning() -> Text {
  late = stragglers(board.base)
  names = late.batteries.map(id => board.base.batteries[id].name)
    + late.aircraft.map(id => board.base.aircraft[id].name)
  if names.is_empty() { return "" }
  " {names.join(", ")} won't be ready by the first launch, and will start out of service."
}

action load_sample() {
  skip if running

  if board.refuses(day => day.refuse_if_in_air()) { return }
  detail =
    "It replaces your parcels, aircraft, batteries and settings, and the record of today's flights."
  if await may_replace_day("Load the sample morning?", detail, "Replace", is_destructive: true) {
    board.change(day => day = sample.morning())
  }
}
