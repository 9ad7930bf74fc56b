import test_tabs { css, open_tab }

with test_tabs

test "a first visit shows the sample story, with its faults flagged" {
  tab = open_tab("/")
  expect tab.count(css(".part")) == 11
  expect tab.texts(css(".notice strong")) == [
    "Distant remarks joined.",
    "Ends midsentence.",
    "Order reversed.",
    "Order reversed.",
    "Distant remarks joined.",
  ]
}
