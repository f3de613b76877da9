import test_tabs { BrowserTab, becomes_true, css, open_tab, role }
import ../rules/examples { routine, urgent }
import ../rules/parcel { Parcel }
import ./days { day_with, open_day, to }
import ./steps { outlooks, set_now }

with test_tabs

fn number(tab: BrowserTab, selector: Str, name: Str) -> Text? {
  (try (try tab.attribute(css(selector), name)).to_float()).to_fixed(1)
}

test "clinics are drawn by their distance and direction, and marked as served or held" {
  tab = open_tab("/")
  expect tab.texts(css(".stop.held text")) == ["Kibogora", "Kibilizi"]
  expect tab.count(css(".stop.served")) == 7 and tab.count(css(".stop")) == 12

  // Gisenyi is 68 km to the northwest, and the 80 km ring has a radius of 118.
  expect number(tab, ".stop:last-of-type circle", "cx") == "-70.9"
  expect number(tab, ".stop:last-of-type circle", "cy") == "-70.9"
  expect tab.attribute(css(".wind-arrow path"), "transform") == "rotate(270)"
}

test "an aircraft is drawn on its way out and on its way back" {
  tab = open_tab("/")

  // Shyira is 56 km to the north-northwest, which is 32 minutes out and 37 back.
  tab.type("Time of day", "616")
  halfway_out = tab.attribute(css(".plane"), "transform") else ""
  expect halfway_out.starts_with("translate(-15.8") and halfway_out.ends_with("rotate(337.5)")
  tab.type("Time of day", "659")
  nearly_home = tab.attribute(css(".plane"), "transform") else ""
  expect nearly_home.starts_with("translate(-8.5") and nearly_home.ends_with("rotate(157.5)")
  tab.type("Time of day", "669")
  expect tab.count(css(".plane")) == 0
}

test "the range shrinks while the best battery is away" {
  tab = open_tab("/")
  tab.type("Wind speed", "0")
  tab.type("Time of day", "434")
  expect tab.texts(css(".caption")) == [
    "Green is the range of B1, the best battery on the shelf at 07:14: at least 90 km with 1.0 kg.",
  ]
  tab.type("Time of day", "435")
  expect tab.texts(css(".caption")) == [
    "Green is the range of B2, the best battery on the shelf at 07:15: at least 75 km with 1.0 kg.",
  ]
  expect (tab.attribute(css(".reach polygon:first-child"), "points") else "").contains(",-110.625 ")
}

test "in a wind, the range that's quoted is for the worst direction" {
  tab = open_tab("/")
  tab.type("Wind speed", "40")
  expect tab.has_text(css(".caption"), "B2, the best battery on the shelf at 07:22: at least 62 km")
}

test "with no aircraft in service, the map and a waiting parcel both say that none can deliver" {
  var day = day_with([to("Gitwe", routine(10))], [])
  for _, edit aircraft in day.base.aircraft { aircraft.is_in_service = false }
  tab = open_day(day)
  set_now(tab, "07:05")
  expect tab.texts(css(".caption")) == ["At 07:05, no aircraft could deliver 1.0 kg on B1."]
  expect outlooks(tab) == ["No aircraft can take it"]
}

fn expect_labels_apart(tab: BrowserTab) {
  tab.resize(1280, 800)
  boxes = tab.bounding_boxes(css(".map text"))
  for later, box in boxes { expect not boxes[..later].any(other => other.overlaps(box)) }
}

test "the sample's clinics are all labeled, and no labels overlap" {
  tab = open_tab("/")
  expect tab.count(css(".stop text")) == 12
  expect_labels_apart(tab)
}

test "on a crowded map no labels overlap, urgent parcels have theirs, and any dot gives its name" {
  set_time_limit(120s)
  names = ["Kibogora", "Ruli", "MUHORORO WMW", "Centre de Santé de Rwamagana", "Gitwe"]
  directions = each(1, 16)
  parcels = List.filled_by(69, i => Parcel {
    ..routine(5 + i * 37 % 76),
    clinic: names[i % 5],
    bearing: Compass.all[i % directions],
  })

  var day = day_with(parcels + [urgent(40)], [], aircraft: 1, slots: 4)
  day.base.wind.speed = 10
  tab = open_day(day)
  expect_labels_apart(tab)
  shown = tab.texts(css(".stop text"))
  expect shown.size >= 10 and shown.has("Km 40")
  tab.hover(css(".stop:last-of-type circle"))
  expect becomes_true(2s, () => tab.texts(role(:tooltip)) == ["Km 40"])
}
