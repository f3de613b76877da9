import test_tabs { BrowserTab, css, open_tab }

with test_tabs

fn pick(tab: BrowserTab, item: Str) {
  tab.click("More")
  tab.click(item)
}

test "the next day keeps the parcels that didn't fly, and starts with full batteries" {
  tab = open_tab("/")
  pick(tab, "Start the next day…")
  tab.click("Start")
  expect tab.texts(css(".waiting .clinic"))
    == ["Kibogora", "Muhororo", "Gisenyi", "Kibilizi", "Kaduha"]
  expect tab.texts(css(".outlook"))[1] == "Could arrive by 07:11"
  expect tab.count(css(".flight")) == 0 and tab.texts(css(".doing")) == ["Full"; 6]
}

test "the sample replaces the day only if that's confirmed" {
  tab = open_tab("/")
  pick(tab, "Empty every slot")
  pick(tab, "Load the sample morning…")
  tab.click("Cancel")
  expect tab.texts(css(".summary dd")) == ["0 of 12", "0 of 3", "0", "None"]
  pick(tab, "Load the sample morning…")
  tab.click("Replace")
  expect tab.texts(css(".summary dd"))[0] == "7 of 12"
}

test "a battery that's still charging when the next day starts is named, and taken out of service" {
  tab = open_tab("/")
  tab.click("Base settings")
  tab.type("Minutes between slots", "112")
  tab.click("Save")

  // Shyira leaves at 05:24. Its aircraft is free at 06:43, and B3 is full at 07:29.
  pick(tab, "Start the next day…")
  expect tab.has_text(css("dialog"), "charge. B3 won't be ready by the first launch")
  tab.click("Start")
  expect tab.texts(css(".withdrawn strong")) == ["B3"]
}
