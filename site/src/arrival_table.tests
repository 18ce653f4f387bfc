import test_tabs { css, wait }
import ./driving { is_all_readable, open_page }

with test_tabs

test "every word of the table fits a phone" {
  tab = open_page()
  width = each(360, 320)
  tab.resize(width, 740, pixel_ratio: 2.0)
  tab.click("Rings")
  wait(1s)
  expect tab.texts(css(".arrivals tbody tr")).last() == "2019–20 Jan 1 – Feb 8 too little watched"
  expect is_all_readable(tab, ".arrivals", width)
}
