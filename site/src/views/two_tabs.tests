// Everything but the forms that can be left open while another tab works. Those are in forms.tests.
import test_tabs { BrowserTab, css, open_tab }
import ../rules/examples { pair, routine, urgent }
import ../rules/launches { Landing }
import ./days { day_with, open_day, to }
import ./steps { choose, land, pick, set_now }

with test_tabs

type Pending =
  | empty_slot
  | filled_slot
  | emptying
  | now_question
  | launch_question
  | landing_question
  | next_day
  | sample
  | lifted_flight

// Gitwe has left at 07:00, Nemba and Ruli are ready at 07:30 and 08:00, and Kaduha is waiting.
fn open_morning(is_back: Bool) -> BrowserTab {
  parcels = [
    to("Gitwe", routine(10)),
    to("Nemba", routine(10)),
    to("Ruli", routine(10)),
    to("Kaduha", urgent(10)),
  ]

  flights = [(0, pair(1, 1, 1)), (2, pair(2, 2, 2)), (4, pair(3, 2, 3))]
  var day = day_with(parcels, flights, healths: [100, 100, 100, 100])
  day.launch(0, pair(1, 1, 1))
  if is_back { day.land(0, Landing { at: 7 * 60 + 12, charge: 87 }) }
  open_day(day)
}

fn begin(tab: BrowserTab, pending: Pending) {
  match pending {
    :empty_slot => tab.click("Fill the 09:00 slot")
    :filled_slot | :emptying => tab.click(css(".slot:nth-child(3) .flight"))
    :now_question => set_now(tab, "07:40")
    :launch_question => tab.click("Launch Ruli")
    :landing_question => land(tab, "Gitwe", "07:40", "80")
    :next_day => pick(tab, "Start the next day…")
    :sample => pick(tab, "Load the sample morning…")
    :lifted_flight => {
      tab.press_in("Move Nemba", "space")
      tab.press("right")
    }
  }
}

// Changes what finishing would replace.
fn interfere(tab: BrowserTab, pending: Pending) {
  match pending {
    :empty_slot | :next_day | :sample => tab.click("Fill empty slots")
    :filled_slot | :emptying => {
      tab.click(css(".slot:nth-child(3) .flight"))
      choose(tab, "batteries", 4)
      tab.click("Save")
    }
    :now_question | :launch_question | :landing_question => set_now(tab, "07:20")
    :lifted_flight => {
      tab.press_in("Move Nemba", "space")
      tab.press("left")
      tab.press("space")
    }
  }
}

fn finish(tab: BrowserTab, pending: Pending) {
  if pending == :filled_slot { choose(tab, "fleet", 1) }
  button = match pending {
    :empty_slot | :filled_slot => "Save"
    :emptying => "Empty the slot"
    :now_question | :launch_question | :landing_question => "Go on"
    :next_day => "Start"
    :sample => "Replace"
    :lifted_flight => return tab.press("space")
  }

  if tab.is_enabled(button) { tab.click(button) }
}

test "what was left open is saved, unless another tab has changed what it would replace" {
  set_time_limit(180s)
  pending = Pending.all[each(0..Pending.all.size)]
  first = open_morning(pending != :landing_question)
  begin(first, pending)
  is_overtaken = each(false, true)
  if is_overtaken { interfere(open_tab("/"), pending) }
  saved = first.stored(:local, "day")
  finish(first, pending)
  expect (first.stored(:local, "day") == saved) == is_overtaken

  // A lifted flight that's moved by another tab is just let go.
  expect first.has_text(css("body"), "changed in another tab")
    == (is_overtaken and pending != :lifted_flight)
}
