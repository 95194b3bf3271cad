import test_tabs { css, open_tab }

test "the ladder runs from the clouds down to the porch roof" with test_tabs {
  tab = open_tab("/")
  expect tab.texts(css(".ladder b")).join(", ")
    == "Clouds, Balloon, Mountain, Geese, Kite, Steeple, Old pine, Windmill, Barn, Porch roof"
  expect tab.texts(css(".ladder .height")).join("; ")
    == "5,280 ft; 2,900 ft; 1,600 ft; 850 ft; 450 ft; 240 ft; 130 ft; 70 ft; 35 ft; 16 ft"
}
