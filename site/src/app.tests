import test_tabs { css, open_tab }

test "a 9 ft fish is half as long again as the teller is tall" with test_tabs {
  tab = open_tab("/")
  fish = tab.bounding_box(css(".measured.fish"))
  teller = tab.bounding_box(css(".measured.teller"))
  expect (fish.width / teller.height).is_near(1.5, 0.02)
}
