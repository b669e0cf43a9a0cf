import test_tabs { css, open_tab }

test "gains stack to the right of zero, and penalties to the left" {
  scale = Scale([[2, -1, 3, -1], [8, 0, 0, 0]])
  expect stretches([2, -1, 3, -1], scale).map(it => (it.left, it.width))
    == [(20.0, 20.0), (10.0, 10.0), (40.0, 30.0), (0.0, 10.0)]
}

expect stretches([0], Scale([[0]])) == [Stretch { left: 0.0, width: 0.0 }]

test "each result's bar is drawn from its own terms" with test_tabs {
  tab = open_tab("/")
  tab.type("Formula", "cap(clicks, 1000)")
  expect tab.attribute(css(".results li:first-child rect"), "width") == "100"
  expect tab.attribute(css(".results li:last-child rect"), "width") == "31"
}
