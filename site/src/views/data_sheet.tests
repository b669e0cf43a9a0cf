import test_tabs { css, open_tab }

import ../steps { open_csv_and_stay_in_data }

test "the table shows a missing feature as missing, and a zero as zero" with test_tabs {
  tab = open_tab("/")
  tab.click("Data")
  expect tab.texts(css("tbody tr:nth-child(6) td"))[..6]
    == ["sourdough starter", "Grandma Ilse's starter notes", "2", "0.5", "0.75", "missing"]
  expect tab.texts(css("tbody tr:nth-child(10) td"))[5..8] == ["0", "3400", "missing"]
}

test "the table tells a cell that rounds to zero from a zero" with test_tabs {
  tab = open_tab("/")
  open_csv_and_stay_in_data(tab, "search,title,grade,w,x,y,z\nq,a,3,0.00004,0,,0.00005")
  expect tab.texts(css("tbody td"))[3..7] == ["≈0", "0", "missing", "0.0001"]
}
