import test_tabs { BrowserTab, css, open_tab, wait }
import ../rules/examples { pair, routine }
import ./days { day_with, open_day, to }
import ./steps { land, now, pick, set_now }

with test_tabs

test "each battery says what it's doing at the chosen minute" {
  tab = open_tab("/")
  tab.type("Time of day", "450")
  expect tab.texts(css(".now")) == ["07:30"]

  // B1 is 15 of 26 minutes from 100% to 79.4%, and B4 is 30 of 37 minutes from 35% to 100%.
  expect tab.texts(css(".doing"))
    == ["88%, flying", "Full", "100%, flying", "87%, charging", "62%, flying", "Full"]
  expect tab.texts(css(".until")) == ["until 07:41", "until 08:33", "until 07:37", "until 07:38"]
  tab.type("Time of day", "461")
  expect tab.texts(css(".doing"))[0] == "79%, cooling"
  tab.type("Time of day", "493")
  expect tab.texts(css(".doing"))[0] == "Full"
}

test "capacities wear down with each ready flight" {
  tab = open_tab("/")
  tab.type("Time of day", "420")
  expect tab.texts(css(".capacity")) == [1176, 984, 936, 852, 744, 576].map(it => "{it} Wh")
  tab.type("Time of day", "725")
  expect tab.texts(css(".capacity")) == [1175, 984, 934, 851, 742, 575].map(it => "{it} Wh")
}

test "a flight is drawn in its battery's lane, at its times and down to its return charge" {
  tab = open_tab("/")
  expect tab.texts(css(".tick")) == ["07:00", "08:00", "09:00", "10:00", "11:00", "12:00"]
  expect tab.texts(css(".lane:nth-of-type(3) .is-flying")) == ["Kibuye", "Shyira"]
  expect tab.count(css(".lane:nth-of-type(2) .stretch")) == 0

  // The timeline is 305 minutes long. Gitwe leaves 15 minutes in, and lands 264 before the end.
  first_lane = ".lane:nth-of-type(1)"
  place = tab.attribute(css("{first_lane} .is-flying"), "style") else ""
  expect place.contains("left: 4.918") and place.contains("right: 86.557")
  expect tab.attribute(css("{first_lane} .is-flying polygon"), "points")
    == "0,0 1,206 1,1000 0,1000"
  expect tab.attribute(css("{first_lane} .is-charging"), "aria-label") == "07:56 to 08:13: charging"
}

test "the day plays to its end, and then from its start" {
  tab = open_tab("/")
  tab.type("Time of day", "720")
  tab.click("Play the day")
  wait(1s)
  expect tab.texts(css(".now")) == ["12:05"]
  tab.click("Play the day")
  wait(630ms)
  tab.click("Pause")
  wait(1s)
  expect tab.texts(css(".now")) == ["07:10"]
}

test "the cursor is at the chosen minute, and the dashed line is at the reserve" {
  tab = open_tab("/")
  tab.type("Time of day", "542")
  expect tab.attribute(css(".lane:nth-of-type(1) .cursor"), "style") == "left: 40%;"
  expect tab.attribute(css(".lane:nth-of-type(1) .reserve"), "style") == "bottom: 20%;"
}

// The minute on the timeline, which the map's caption has to give too.
fn shown(tab: BrowserTab) -> Text {
  time = tab.texts(css(".now"))[0]
  expect tab.has_text(css(".caption"), time)
  time
}

test "the timeline and the map go to Now at a launch, a landing, an Undo and the next day" {
  set_time_limit(120s)
  tab = open_day(day_with([to("Gitwe", routine(10))], [(4, pair(1, 1, 1))]))
  expect shown(tab) == "07:22" and tab.texts(css(".doing")) == ["Full"]
  tab.click("Launch Gitwe")
  expect shown(tab) == "08:00" and tab.texts(css(".doing")) == ["100%, flying"]
  land(tab, "Gitwe", "08:14", "85")
  expect shown(tab) == "08:14" and tab.texts(css(".doing")) == ["85%, cooling"]
  tab.click("Undo")
  expect shown(tab) == "08:00"
  tab.click("Redo")
  pick(tab, "Start the next day…")
  tab.click("Start")
  expect shown(tab) == "07:00"
}

test "the day plays on from Now, and stops at Now when another tab moves that" {
  set_time_limit(120s)
  tab = open_day(day_with([], []))
  set_now(tab, "08:45")
  tab.click("Play the day")
  wait(630ms)
  tab.click("Pause")
  expect shown(tab) == "08:55" and now(tab) == "08:45"
  tab.type("Wind speed", "10")
  expect shown(tab) == "08:55"

  tab.click("Play the day")
  set_now(open_tab("/"), "07:30")
  wait(1s)
  expect shown(tab) == "07:30" and tab.is_visible("Play the day")
}

test "a day opens at Now if that has been moved, even beyond its slots or back to the first" {
  set_time_limit(120s)
  tab = open_day(day_with([], []))
  tab.reload()
  expect shown(tab) == "07:22"
  for (typed, meant, minute) in [
    ("15:10", "15:10", 910), ("07:00", "07:00", 420), ("23:40", "23:40 -1", -20),
  ] {
    set_now(tab, typed)
    expect shown(tab) == meant and tab.value("Time of day") == "{minute}"
    tab.reload()
    expect shown(tab) == meant
  }
}

test "before the first launch, each battery is shown as it will be then" {
  tab = open_tab("/")
  set_now(tab, "06:30")
  expect tab.texts(css(".doing")) == ["Full", "Full", "Full", "35%, charging", "Full", "Full"]
  expect tab.texts(css(".until")) == ["until 07:37"]
  expect tab.has_text(css(".caption"), "B1, the best battery on the shelf at 06:30")
}
