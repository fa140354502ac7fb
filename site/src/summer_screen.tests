import test_tabs { css }
import ./playing { first_night, go_on_to_summer, left_alone, play_well, with_flock }
import ./sample_years { confirm, flock_after, founders, settle, year_of }
import ./spring { Member }
import ./year { Choice }

with test_tabs

test "a night played well ends with every lamb thriving, and two in foster families" {
  tab = first_night()
  play_well(tab)
  go_on_to_summer(tab)
  expect tab.texts(css("h1")) == ["10 of 10 lambs thrived"]
  expect tab.attribute(css(".stars"), "aria-label") == "3 of 3 stars"
  expect tab.texts(css("#summary"))
    == ["Raised by their own mothers: 8. By foster mothers: 2. On the bottle: 0."]
  expect tab.texts(css("tbody tr:nth-child(3) td"))
    == ["Jet", "Isla", "Peggy", "32", "The adoption held, and it thrived."]
  expect tab.texts(css(".meadow li:nth-child(6) text")) == ["Peggy", "Ivy", "Jet ♥"]
  expect tab.count(css(".meadow li")) == 6

  // Peggy's face is speckled, and Jet has Isla's.
  expect tab.count(css(".meadow li:nth-child(6) .lamb.face-black")) == 1
}

test "a shepherd who sleeps through the first night earns no star" {
  tab = first_night()
  go_on_to_summer(tab)
  expect tab.attribute(css(".stars"), "aria-label") == "0 of 3 stars"
  thriving = tab.texts(css("tbody td:nth-child(4)")).count(kilos => kilos == "32")
  expect tab.texts(css("h1")) == ["{thriving} of 10 lambs thrived"]
  expect tab.count(css(".meadow .poorly")) == 10 - thriving

  // Only a lamb that thrived is drawn at the size of 32 kg.
  expect tab.count(css(`.grown[transform^="scale(1.39"]`)) == thriving
}

test "the flock book's longest stories can be read to the end, in a window of any width" {
  tab = left_alone(:moon, 5, 420)
  tab.click("See them in summer")
  story = "tbody tr:nth-child(4) td:last-child"
  expect tab.texts(css(story))[0].ends_with("for 2. Set back by 257 minutes on an empty belly.")
  for width in [320, 390, 768, 1280] {
    tab.resize(width, 800)
    (cell, book) = (tab.bounding_box(css(story)), tab.bounding_box(css(".book")))
    expect cell.x + cell.width <= book.x + book.width and not tab.overflows_horizontally(css(story))
  }
}

test "the meadow and the flock book have all thirty lambs of the largest flock, in any order" {
  var flock = flock_after(year_of(founders.map(ewe => Member { ..ewe, litter: 3 }), 15))
  confirm(edit flock, Choice { kept: [0, 1] })
  settle(edit flock, 20)
  tab = with_flock(flock)
  tab.click("Your flock")
  expect tab.count(css(".meadow .grown")) == 30 and tab.count(css("tbody tr")) == 30
  tab.click("Weight (kg)")
  weights = tab.texts(css("tbody td:nth-child(4)"))
  expect weights.size == 30 and weights[0] == "21" and weights[29] == "32"
}
