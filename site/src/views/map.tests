import test_tabs { css, wait }
import ../playing { move_up, open_game, pencil_in, reload_game, send }
import ../samples { form_with, vicars_form }

with test_tabs

test "a new map names the desks in the form's order, which gives nothing away" {
  tab = open_game("/")
  expect tab.texts(css(".desk .heading strong"))
    == ["Trades", "Conduct", "Hats", "Waterworks", "Motives", "Loopholes"]
  expect tab.count(css(".map .pattern")) == 0 and tab.count(css(".step")) == 0
  expect tab.value("How far Loopholes waves") == "1"
}

test "a guess is read back in words, and can be rubbed out" {
  tab = open_game("/")
  pencil_in(tab, "Hats", ["Cake", "Crown", "Apples"])
  expect tab.texts(css(".map .pattern")) == ["Crown with Apples or Cake"]
  expect tab.texts(css(".agreement")) == ["There are no stamps to check it by yet."]
  pencil_in(tab, "Hats", ["Cake"])
  reload_game(tab)
  expect tab.texts(css(".map .pattern")) == ["Crown with Apples"]
}

test "the ledger marks the stamps that the map doesn't explain, and order matters" {
  tab = open_game("/")
  send(tab, form_with([:vicar]))
  send(tab, form_with([:vicar, :bucket, :cake]))
  send(tab, vicars_form())
  pencil_in(tab, "Hats", ["Bonnet"])
  pencil_in(tab, "Waterworks", ["Pond"])
  expect tab.texts(css(".agreement")) == ["It explains 2 of 3 stamps."]
  expect tab.texts(css("tr:has(.disagrees) .copy")) == ["1"]
  expect tab.attribute(css(".disagrees"), "aria-label") == "Your map says Hats"

  move_up(tab, "waterworks", 1)
  expect tab.texts(css(".agreement")) == ["It explains 3 of 3 stamps."]
  expect tab.count(css(".disagrees")) == 0
}

// Trades would really return this form, and the forecast mustn't let that slip.
test "the forecast follows the map alone, waves and all" {
  tab = open_game("/")
  pencil_in(tab, "Waterworks", ["Pond"])
  pencil_in(tab, "Loopholes", ["Eggs"])
  move_up(tab, "loopholes", 3)
  expect tab.texts(css(".step")) == ["waves", "skipped", "objects"]
  expect tab.texts(css(".forecast")) == ["It says Waterworks returns this form."]

  tab.type("How far Loopholes waves", "2")
  expect tab.texts(css(".desk.skipped .heading strong")) == ["Hats", "Waterworks"]
  expect tab.texts(css(".forecast")) == ["It says this form gets through."]
  reload_game(tab)
  expect tab.value("How far Loopholes waves") == "2"
}

test "a drag that's canceled leaves the map as it was" {
  tab = open_game("/")
  before = tab.texts(css(".desk .heading strong"))
  tab.press_in(css(".cards > li:has(.desk-hats) > button"), "space")
  tab.press("up")
  wait(1s)
  expect tab.bounding_box(css(".desk-hats")).y < tab.bounding_box(css(".desk-conduct")).y
  tab.press("escape")
  expect tab.texts(css(".desk .heading strong")) == before
}

test "a card is dragged by its handle, and a press anywhere else on it opens its sheet" {
  set_time_limit(2m)
  tab = open_game("/")
  tab.resize(1366, 860)
  tab.drag(css(".cards > li:has(.desk-loopholes) > button"), css(".map .findings"))
  wait(1s)
  expect tab.texts(css(".desk .heading strong"))[..2] == ["Loopholes", "Trades"]

  tab.point_at(css(".desk-hats"), 40.0, 35.0)
  tab.pointer_down()
  wait(200ms)
  tab.pointer_up()
  expect tab.texts(css(".prompt")) == ["Hats objects to:"]
}
