import test_tabs { BrowserTab, css, open_tab }

with test_tabs

fn open_board() -> BrowserTab {
  tab = open_tab("/")
  tab.resize(1280, 1600)
  tab
}

fn in_slot(tab: BrowserTab, place: Int) -> List<Text> {
  tab.texts(css(".slot:nth-child({place}) :is(.clinic, .battery)"))
}

test "a flight that's dragged onto another trades slots with it, and keeps its battery" {
  tab = open_board()
  tab.drag("Move Nyanza", css(".slot:nth-child(3) .berth"))
  expect in_slot(tab, 1) == ["Kibuye", "B3"] and in_slot(tab, 3) == ["Nyanza", "B5"]
}

test "a flight can be dragged to an empty slot, or back to the waiting list" {
  tab = open_board()
  tab.drag("Move Nemba", css(".slot:nth-child(5) .berth"))
  expect in_slot(tab, 5) == ["Nemba", "B4"] and in_slot(tab, 6) == []
  tab.drag("Move Nemba", css(".waiting ul"))
  expect in_slot(tab, 5) == [] and tab.texts(css(".waiting .clinic")).has("Nemba")
}

test "a waiting parcel that's dragged to a slot is asked for its aircraft and battery" {
  tab = open_board()
  tab.drag("Move Gisenyi", css(".slot:nth-child(12) .berth"))
  expect tab.is_visible("The 09:45 launch")
  tab.click("Save")
  expect in_slot(tab, 12) == ["Gisenyi", "B2"]
}

test "a waiting parcel that's dropped on a flight says whose place it would take" {
  tab = open_board()
  tab.drag("Move Kaduha", css(".slot:nth-child(3) .berth"))
  expect tab.is_visible("The parcel for Kibuye would go back to waiting.")
  tab.click("Cancel")
  expect in_slot(tab, 3) == ["Kibuye", "B3"]
}

test "the keys move a flight, and Escape puts it back" {
  tab = open_board()
  tab.press_in("Move Nyanza", "space")
  tab.press("right")
  tab.press("escape")
  expect in_slot(tab, 1) == ["Nyanza", "B5"] and tab.is_disabled("Undo")
  tab.press_in("Move Nyanza", "space")
  tab.press("right")
  tab.press("space")
  expect in_slot(tab, 2) == ["Nyanza", "B5"]
}
