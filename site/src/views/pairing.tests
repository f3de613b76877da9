import json
import test_tabs { BrowserTab, css, open_tab }
import ../rules/aircraft { AircraftId }
import ../rules/battery
import ../rules/day { Day }
import ../rules/examples { crowded_morning, pair, routine, urgent }
import ../rules/parcel { Parcel }
import ../rules/trials { urgent_losses }
import ../rules/wind { Wind }
import ./days { day_with, open_day, to }
import ./steps { choose, chosen, launches }

with test_tabs

test "an empty slot opens with a good pairing, and shows how every other choice would do" {
  tab = open_tab("/")
  tab.click("Fill the 08:00 slot")
  expect tab.texts(css("dialog .clinic")) == ["Muhororo", "Kaduha", "Gisenyi"]
  expect chosen(tab) == ["Muhororo", "Inuma", "B2"]
  expect tab.texts(css(".fleet .note")) == ["Free", "Needed later", "Free", "Busy until 08:43"]
  expect tab.texts(css(".batteries .note")) == [
    "Busy until 08:13", "Full", "Busy until 09:33", "Needed later", "Busy until 08:17",
    "Needed later",
  ]
  expect tab.texts(css(".batteries .return-charge")).join(" ")
    == "80.1% 76.3% 75.0% 72.6% 68.6% 59.5%"
  expect tab.texts(css(".findings p")) == [
    "Ready. It arrives at 08:11 and lands at 08:25. The battery is cool at 08:40 and full at 08:56.",
  ]
  tab.click("Save")
  expect tab.texts(css(".slot:nth-child(5) :is(.clinic, .aircraft, .battery, .verdict)"))
    == ["Muhororo", "Inuma", "B2", "Ready"]
}

test "a choice that would hold a later flight says so, and Cancel forgets it" {
  tab = open_tab("/")
  tab.click("Fill the 08:00 slot")
  choose(tab, "batteries", 6)
  expect tab.texts(css("dialog .clash"))
    == ["This would hold the 08:45 flight. B6 isn't cooled and charged until 08:56."]
  tab.click("Cancel")
  expect tab.is_disabled("Undo")
  tab.click("Fill the 08:00 slot")
  expect chosen(tab) == ["Muhororo", "Inuma", "B2"]
}

test "a pairing that can't fly is saved as held" {
  tab = open_tab("/")
  tab.click("Fill the 08:00 slot")
  choose(tab, "parcels", 2)
  choose(tab, "fleet", 3)
  expect tab.texts(css(".findings p")) == [
    "Held. Umusambi carries at most 2.5 kg.",
    "The urgent parcel for Muhororo then couldn't arrive until 08:41, in place of 08:11.",
  ]
  tab.click("Save as held")
  expect tab.texts(css(".slot:nth-child(5) :is(.clinic, .verdict)")) == ["Kaduha", "Held"]
}

test "each aircraft says which limit it's over, and a parcel that none can take has no swap" {
  set_time_limit(120s)
  var day = day_with([to("Gitwe", Parcel { ..routine(10), weight: 3000 })], [(0, pair(1, 1, 1))])
  day.base.wind = Wind { speed: 31, from: :n }
  day.base.aircraft[AircraftId(1)].max_load = 2500
  day.base.aircraft[AircraftId(2)].max_load = 4000
  day.base.aircraft[AircraftId(2)].max_wind = 30
  tab = open_day(day)
  tab.click(css(".flight"))
  expect tab.texts(css(".fleet .note")) == ["Too heavy for it", "Too windy for it"]
  choose(tab, "fleet", 2)
  tab.click("Save as held")
  expect tab.texts(css(".trouble .reason")) == ["A2 can't fly in more than 30 km/h of wind."]
  expect tab.count(css(".no-swap")) == 1 and tab.count(css(".swap")) == 0
}

test "a short trip's warning goes when it's given a weaker battery" {
  tab = open_tab("/")
  expect tab.texts(css(".slot:has(.wanted) .clinic")) == ["Gitwe"]
  tab.click(css(".slot:nth-child(2) .flight"))
  expect tab.has_text(css("dialog .clash"), "takes B1, the only battery fit for Kibogora")
  choose(tab, "batteries", 6)
  expect tab.count(css("dialog .clash")) == 0
  tab.click("Save")
  expect tab.count(css(".wanted")) == 0
}

test "a slot can be emptied" {
  tab = open_tab("/")
  tab.click(css(".slot:nth-child(1) .flight"))
  tab.click("Empty the slot")
  expect tab.is_visible("Fill the 07:00 slot")
}

test "a choice that takes the only battery from a waiting urgent parcel says so, and can be saved" {
  parcels = [to("Gitwe", routine(50)), to("Kaduha", urgent(50), packed_at: 7 * 60 + 15)]
  batteries = each(1, 2)
  tab = open_day(day_with(parcels, [], healths: List.filled(batteries, 100), slots: 4))
  tab.click("Fill the 07:00 slot")
  expect chosen(tab) == ["Gitwe", "A1", "B1"]
  expect tab.texts(css("dialog .clash"))
    == if batteries == 1 { ["The urgent parcel for Kaduha then couldn't go at all."] } else { [] }
  tab.click("Save")
  expect launches(tab) == ["Gitwe A1 B1 arrives 07:30", "", "", ""]
}

test "a choice that delays a held urgent parcel gives both times, unless it's for that parcel" {
  parcels = [to("Gitwe", routine(10)), to("Kaduha", urgent(50))]
  var day = day_with(parcels, [(1, pair(2, 2, 2))], healths: [100, 100], slots: 4)
  day.base.batteries[battery.BatteryId(2)].is_in_service = false
  tab = open_day(day)
  tab.click("Fill the 07:00 slot")

  // Gitwe would have B1 until 07:36, so Kaduha would leave at 07:45 and not at 07:00.
  expect tab.texts(css("dialog .clash"))[0]
    == "The urgent parcel for Kaduha then couldn't arrive until 08:15, in place of 07:30."
  choose(tab, "batteries", 2)
  expect tab.texts(css("dialog .clash"))
    == ["The urgent parcel for Kaduha then couldn't arrive until 07:45, in place of 07:30."]
  tab.click("Cancel")
  tab.click(css(".slot:nth-child(2) .flight"))
  choose(tab, "batteries", 1)
  expect tab.count(css("dialog .clash")) == 0
}

test "before Save, the dialog names just the other urgent parcels that saving sets back" {
  set_time_limit(180s)
  seed = each(1..5)
  (base, plan) = crowded_morning(u32(seed))
  tab = open_day(Day { base, plan })
  for slot in 0..3 {
    tab.click(css(".slot:nth-child({slot + 1}) :is(.fill, .flight)"))
    choose(tab, "batteries", 1 + (seed + slot) % 4)
    shown = tab.texts(css("dialog .clash")).filter(text => text.starts_with("The urgent parcel"))
    tab.click(css("dialog .primary"))
    saved = json.decode<Day>(tab.stored(:local, "day") else panic("it's saved")).plan
    others = urgent_losses(base, plan, saved).filter(loss => loss.0 != saved.slots[slot]?.parcel)
    expect shown == others.map(((id, was, now)) => {
      fate = match now {
        some(minute) => "arrive until {clock.text(minute)}, in place of {clock.text(was)}"
        none => "go at all"
      }

      "The urgent parcel for {base.parcels[id].clinic} then couldn't {fate}."
    })

    if saved != plan { tab.click("Undo") }
  }
}
