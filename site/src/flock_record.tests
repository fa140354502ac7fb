import test_tabs { BrowserTab, css }
import ./playing { in_autumn, with_flock }
import ./sample_years { confirm, fifth_spring, first_summer, nell, settle, wren }
import ./year { Choice }

with test_tabs

fn summary(tab: BrowserTab) -> List<Text> { tab.texts(css("#total, .year > *")) }

fn finished() -> Flock {
  var flock = fifth_spring()
  settle(edit flock, 19)
  flock
}

test "year 1's book names both of Wren's mothers after Nell is sold, and who was kept and sold" {
  var flock = first_summer()
  confirm(edit flock, Choice { kept: [wren], sold: [nell] })
  tab = with_flock(flock)
  tab.click("The record")
  expect summary(tab)
    == ["15 lambs thrived in 1 year.", "15 of 15 lambs thrived", "Kept: Wren.", "Sold: Nell."]
  expect tab.texts(css("tbody tr:nth-child(2) td"))[..4] == ["Wren", "Nell", "Maud", "32"]
}

test "there's no record until a year is settled" {
  expect not with_flock(Flock(1)).is_visible("The record")
  expect with_flock(first_summer()).is_visible("The record")
}

test "the record can be read from autumn, which keeps its choices meanwhile" {
  tab = in_autumn(first_summer())
  for button in ["Keep Wren", "The record"] { tab.click(button) }
  expect summary(tab)[2] == "Its autumn hasn't been confirmed yet."
    and tab.count(css("tbody tr")) == 15
  tab.press("escape")
  expect tab.is_focused("The record") and tab.texts(css(".chosen h3")) == ["Wren"]
}

test "the fifth summer leads to no autumn, but to a record of five books" {
  tab = with_flock(finished())
  tab.click("Your flock")
  expect tab.texts(css(".when")) == ["July, year 5. Finished: 87 thrived in all."]
  expect tab.texts(css("header button")) == ["The record", "Back to the title"]
  tab.click("The record")
  expect summary(tab) == ["87 lambs thrived in 5 years.", "19 of 19 lambs thrived"]
  books = [1, 2, 3, 4].map(number => {
    tab.click("Year {number}")
    summary(tab)[1..].join(" ") + " " + tab.texts(css("dialog tbody td"))[0]
  })

  expect books == [
    "15 of 15 lambs thrived Kept: Wren, Lamb2. Sold: Bess. Lamb0",
    "17 of 19 lambs thrived Kept: Y2-0. Sold: nobody. Y2-0",
    "16 of 21 lambs thrived Kept: nobody. Sold: nobody. Y3-0",
    "20 of 21 lambs thrived Kept: Y4-0. Sold: Nell. Y4-0",
  ]
}

test "on a phone, every year of the record can be reached by touch or by keyboard" {
  tab = with_flock(finished())
  width = each(320, 390)
  tab.resize(width, 640)
  tab.tap("The record")
  expect not tab.overflows_horizontally(css("dialog"))
  tab.tap("Year 1")
  tab.press("right")
  expect summary(tab)[1] == "17 of 19 lambs thrived"
  tab.tap("Close the record")
  expect tab.count(css("dialog")) == 0
}
