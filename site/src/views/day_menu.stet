// The menu of changes to the whole day.
import icons { Icon }
import widgets/menus
import ../board
import ../rules/day { Day, stragglers }
import ../rules/sample
import ./other_tab

pub view DayMenu() {
  <menus.Menu class="ghost icon" aria-label="More">
    view label() { <Icon name={icons.ellipsis}/> }
    <menus.MenuItem on.click={start_next_day()}>"Start the next day…"</menus.MenuItem>
    <menus.MenuItem on.click={board.change(day => day.empty_slots())}>
      "Empty every slot"
    </menus.MenuItem>
    <menus.MenuItem on.click={load_sample()}>"Load the sample morning…"</menus.MenuItem>
  </menus.Menu>
}

action start_next_day() {
  skip if running

  if board.warn_if_refused(day => day.refuse_if_in_air()) { return }
  detail = "Parcels that were launched are removed as delivered, and the others wait for a slot. "
    + "Every battery starts full, so check each one's health and charge."
    + straggler_warning()
  if await other_tab.confirm(whole_day, "Start the next day?", detail, "Start") {
    board.change(day => day.start_next())
  }
}

// Both questions would replace all of it.
fn whole_day() -> Day { board.whole_day }

fn straggler_warning() -> Text {
  late = stragglers(board.base)
  names = late.batteries.map(id => board.base.batteries[id].name)
    + late.aircraft.map(id => board.base.aircraft[id].name)
  if names.is_empty() { return "" }
  " {names.join(", ")} won't be ready by the first launch, and will start out of service."
}

action load_sample() {
  skip if running

  if board.warn_if_refused(day => day.refuse_if_in_air()) { return }
  question = "Load the sample morning?"
  detail =
    "It replaces your parcels, aircraft, batteries and settings, and the record of today's flights."
  if await other_tab.confirm(whole_day, question, detail, "Replace", is_destructive: true) {
    board.change(day => day = sample.morning())
  }
}
