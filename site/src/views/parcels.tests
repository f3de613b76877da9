import test_tabs
import ./tables { open_screen, row }

with test_tabs

test "a parcel's row says whether it's ready, held or waiting" {
  tab = open_screen("Parcels")
  expect row(tab, "Ruli")
    == "Ruli | Insulin | Routine | 0.8 kg | 29 km NE | Ready for 08:45 | 09:06"
  expect row(tab, "Kibogora")
    == "Kibogora | Platelets | Urgent | 1.5 kg | 78 km WSW | Held at 07:45 | –"
  expect row(tab, "Gisenyi").ends_with("| Waiting | –")
}

test "a parcel that's changed after it has a slot is checked again" {
  tab = open_screen("Parcels")
  tab.click("Change Ruli")
  tab.type("Distance one way (km)", "45")
  tab.click("Save")
  expect row(tab, "Ruli") == "Ruli | Insulin | Routine | 0.8 kg | 45 km NE | Held at 08:45 | –"
}
