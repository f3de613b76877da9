// How names fit in the slots and on the timeline.
import test_tabs { BrowserTab, becomes_true, css, role }
import ../rules/sample
import ./days { open_day }

with test_tabs

// Each name is one of these, and then a digit.
fn open_named(aircraft: Str, battery: Str, clinic: Str? = none) -> BrowserTab {
  var day = sample.morning()
  for id, edit it in day.base.aircraft { it.name = "{aircraft}{Int(id)}" }
  for id, edit it in day.base.batteries { it.name = "{battery}{Int(id)}" }
  if clinic is some(start) {
    for id, edit it in day.base.parcels { it.clinic = "{start}{Int(id) % 10}" }
  }

  day.launch(0, day.plan.slots[0] else panic("the first slot is filled"))
  open_day(day)
}

fn expect_whole_names(tab: BrowserTab, warning: Str = ".trouble:first-of-type") {
  for place in [1, 2, 4] {
    for part in [".clinic", ".aircraft", ".battery", ".flight"] {
      expect not tab.overflows_horizontally(css(".slot:nth-child({place}) {part}"))
    }
  }

  for place in [1, 6] {
    expect not tab.overflows_horizontally(css(".lane:nth-of-type({place}) strong"))
  }

  mark = tab.bounding_box(css(".wanted"))
  beside = tab.bounding_box(css(".part:has(.wanted)"))
  expect mark.width > 10.0 and mark.x + mark.width <= beside.x + beside.width + 0.5
  for part in [".present", ".slot:first-child", warning] {
    box = tab.bounding_box(css(part))
    expect box.y >= 0.0 and box.y + box.height <= 800.0
  }
}

test "aircraft and batteries that differ only in their last digit can be told apart" {
  set_time_limit(120s)
  tab = open_named("9XR-UAS-00", each("LiPo 12S pack 0", "Battery "))
  for width in [1280, 1920] {
    tab.resize(width, 800)
    expect_whole_names(tab)
  }
}

test "any name of up to 16 characters is whole, however wide its letters" {
  set_time_limit(180s)
  letter = each("W", "n", "8")
  kind = each(0..3)
  for length in [5, 7, 9, 12, 16] {
    long = letter.repeat(length - 1)
    starts = List.filled_by(3, index => if index == kind { long } else { "A" })
    tab = open_named(starts[0], starts[1], clinic: starts[2])
    tab.resize(1280, 800)

    // The card's swap names batteries four more times, so the widest can push that off the screen.
    expect_whole_names(tab, warning: ".trouble:first-of-type .clash")
    tab.close()
  }
}

test "a name that's shortened shows whole when it's pointed at" {
  set_time_limit(120s)
  long = "A name that's far too long for any column, and then some more words, and then "
  tab = open_named(long, long, clinic: long)
  tab.resize(1280, 800)
  for (target, digit) in [
    (".slot:first-child .clinic", 1), (".slot:first-child .battery", 5),
    (".slot:nth-child(2) .aircraft", 2), (".lane:nth-of-type(3) strong", 3),
  ] {
    tab.hover(css(target))
    expect becomes_true(2s, () => tab.texts(role(:tooltip)) == ["{long}{digit}"])
  }

  expect not tab.overflows_horizontally(css("html")) and tab.is_visible(css(".wanted"))
}
