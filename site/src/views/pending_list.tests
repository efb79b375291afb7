import test_tabs { BrowserTab, TabStorageArea, css }
import ../form { Form, every_form }
import ../playing {
  ask_for_new, give_up, go_to, listed, nothing_pending, open_game, open_list, pencil_in,
  pending_lines, reload_game, send, throw_out, verdict, wait_for_office,
}
import ../samples { admirals_form, bakers_form, form_with, vicars_form }
import ../stored { save_of, store_save, stored_save, unreadable_save }

with test_tabs

fn send_untouched_at(tab: BrowserTab, codes: [Str]) {
  for code in codes {
    go_to(tab, code)
    tab.click("Submit form")
  }
}

fn resume(tab: BrowserTab, line: Str) {
  open_list(tab)
  tab.click(line)
  wait_for_office(tab)
}

test "a game that was left is listed, and its line leads back to it" {
  set_time_limit(2m)
  tab = open_game("/?office=parish-2")
  expect listed(tab) == [nothing_pending]
  tab.click("Submit form")
  expect listed(tab) == [nothing_pending]

  go_to(tab, "town-12")
  tab.click("Vicar")
  expect listed(tab) == ["Parish Office No. 2, 1 form sent"]
  resume(tab, "Parish Office No. 2, 1 form sent")
  expect tab.texts(css(".office, .total")) == ["Parish Office No. 2", "1 form sent"]
  expect verdict(tab) == "No. 1: returned by Trades." and listed(tab) == [nothing_pending]

  tab.back()
  wait_for_office(tab)
  expect tab.texts(css(".office")) == ["Town Hall No. 12"]
}

test "the lines are in order of size and number, and keep up with other tabs" {
  set_time_limit(3m)
  tab = open_game("/?office=parish-2")
  send_untouched_at(tab, ["ministry-99", "town-12", "parish-100", "parish-9"])
  go_to(tab, "town-12")
  for _ in 0..2 { send(tab, form_with([:vicar])) }
  go_to(tab, "parish-10")
  pencil_in(tab, "Rations", ["Grass"])
  go_to(tab, "parish-2")
  expect listed(tab) == [
    "Parish Office No. 9, 1 form sent",
    "Parish Office No. 10, no forms sent",
    "Parish Office No. 100, 1 form sent",
    "Town Hall No. 12, 2 forms sent",
    "Ministry No. 99, 1 form sent",
  ]

  other = open_game("/?office=town-12")
  send(other, form_with([:admiral]))
  open_list(tab)
  expect pending_lines(tab)[3] == "Town Hall No. 12, 3 forms sent"
  send(other, form_with([:cake]))
  expect pending_lines(tab)[3] == "Town Hall No. 12, 4 forms sent"
}

test "a game is pending until its regulations are read, even if it has been won" {
  set_time_limit(3m)
  tab = open_game("/?office=parish-2")
  for form in [vicars_form(), bakers_form(), admirals_form()] { send(tab, form) }
  tab.click("Finish my map first")
  send_untouched_at(tab, ["town-12"])
  give_up(tab)
  expect listed(tab) == ["Parish Office No. 2, 3 forms sent"]

  resume(tab, "Parish Office No. 2, 3 forms sent")
  tab.click("Read the regulations")
  go_to(tab, "ministry-99")
  expect listed(tab) == [nothing_pending]
}

test "a line counts the save that its office would open with, and is left out if there's none" {
  set_time_limit(2m)
  (one, two) = (save_of([Form()]), save_of([Form(), vicars_form()]))
  (no_cards, finished) = (save_of([Form()], map: "[]"), save_of([Form()], is_closed: true))
  unreadable = Text(unreadable_save)
  (one_sent, two_sent) = ("Parish Office No. 2, 1 form sent", "Parish Office No. 2, 2 forms sent")
  cases: List<(Text?, Text?, Text)> = [
    (none, one, one_sent),
    (unreadable, one, one_sent),
    (no_cards, none, one_sent),
    (none, no_cards, one_sent),
    (two, one, two_sent),
    (no_cards, two, one_sent),
    (one, finished, one_sent),
    (finished, one, nothing_pending),
    (unreadable, finished, nothing_pending),
    (unreadable, none, nothing_pending),
    (none, unreadable, nothing_pending),
    (unreadable, unreadable, nothing_pending),
    (save_of([Form(), Form()]), none, nothing_pending),
  ]

  tab = open_game("/?office=town-12")
  for (current, legacy, line) in cases {
    store_save(tab, current, is_heard: false)
    store_save(tab, legacy, kind: :legacy, is_heard: false)
    expect listed(tab) == [line] and tab.count(css(".toast")) == 0
  }
}

test "a key that no office would open isn't listed" {
  tab = open_game("/?office=town-12")
  for code in ["parish-2", "parish-02", "parish-03", "parish-4.unread", "palace-7"] {
    store_save(tab, save_of([Form()]), code: code, is_heard: false)
  }

  expect listed(tab) == ["Parish Office No. 2, 1 form sent"]
}

// Everything that's stored, apart from what has this office's code in its key.
fn stored_apart_from(tab: BrowserTab, code: Str) -> List<(Text, Text?)> {
  areas: List<TabStorageArea> = [:unsent, :local, :session]
  areas.flat_map(area => {
    keys = tab.stored_keys(area).filter(key => not key.ends_with("-{code}"))
    keys.map(key => (key, tab.stored(area, key)))
  })
}

test "a game is thrown out once that's confirmed, for good, and no other is touched" {
  set_time_limit(3m)
  tab = open_game("/?office=parish-2")
  send_untouched_at(tab, ["parish-9", "town-12", "ministry-99"])
  go_to(tab, "parish-2")
  (parish, ministry) = ("Parish Office No. 9, 1 form sent", "Ministry No. 99, 1 form sent")
  open_list(tab)
  tab.click("Throw out Town Hall No. 12")
  tab.click("Keep it")
  expect pending_lines(tab) == [parish, "Town Hall No. 12, 1 form sent", ministry]

  second = open_game("/?office=parish-2")
  open_list(second)
  others = stored_apart_from(tab, "town-12")
  tab.click("Throw out Town Hall No. 12")
  tab.click("Throw it out")
  expect pending_lines(tab) == [parish, ministry] and pending_lines(second) == [parish, ministry]
  expect stored_apart_from(tab, "town-12") == others
  reload_game(tab)
  expect listed(tab) == [parish, ministry]

  resume(tab, ministry)
  expect tab.texts(css(".total")) == ["1 form sent"] and verdict(tab) == "No. 1: returned by Hats."
  throw_out(tab, "Parish Office No. 9")
  expect listed(tab) == [nothing_pending]
}

test "the question says that the game is kept, and that its link still opens it" {
  tab = open_game("/?office=town-12")
  store_save(tab, save_of([Form()]))
  open_list(tab)
  tab.click("Throw out Parish Office No. 2")
  expect tab.texts(css(".confirm p")) == [
    "It leaves this list until your next move there. Your game is kept, and its link still opens it.",
  ]
}

test "a game that another tab finishes while the question is up is kept" {
  tab = open_game("/?office=parish-4")
  store_save(tab, save_of([Form()]))
  open_list(tab)
  tab.click("Throw out Parish Office No. 2")
  finished = save_of([Form()], is_closed: true)
  store_save(tab, finished, is_heard: each(true, false))
  tab.click("Throw it out")
  expect pending_lines(tab) == [nothing_pending] and stored_save(tab) == finished
}

test "leaving the office while asked throws nothing out" {
  set_time_limit(2m)
  tab = open_game("/?office=parish-2")
  tab.click("Submit form")
  send_untouched_at(tab, ["parish-4"])
  resume(tab, "Parish Office No. 2, 1 form sent")
  open_list(tab)
  tab.click("Throw out Parish Office No. 4")
  tab.back()
  wait_for_office(tab)
  expect tab.count(css("dialog")) == 0 and tab.texts(css(".total")) == ["1 form sent"]
}

test "if the browser won't save, the game stays and the list says so" {
  tab = open_game("/?office=parish-4")
  store_save(tab, save_of([Form()]), kind: :legacy)
  tab.set_storage_full(true)
  open_list(tab)
  tab.click("Throw out Parish Office No. 2")
  tab.click("Throw it out")
  expect pending_lines(tab) == ["Parish Office No. 2, 1 form sent"]
  expect tab.texts(css(".pending [role=alert]"))
    == ["Parish Office No. 2 is still here, because the browser wouldn't save."]
}

test "a new office isn't one that was thrown out" {
  set_time_limit(2m)
  tab = open_game("/?office=parish-2")
  for number in 3..=999 {
    save = save_of([], is_closed: number != 421)
    store_save(tab, save, code: "parish-{number}", kind: :legacy, is_heard: false)
  }

  throw_out(tab, "Parish Office No. 421")
  expect stored_save(tab, code: "parish-421") is not none
  ask_for_new(tab, :parish)
  expect tab.address() == "/?office=parish-1"
}

fn press_all(tab: BrowserTab, keys: [Str]) {
  for key in keys { tab.press(key) }
}

test "300 long games fit a phone, and can be thrown out and resumed by keyboard" {
  set_time_limit(3m)
  tab = open_game("/?office=town-12")
  tab.resize(320, 700)
  save = save_of(every_form()[..40])
  for number in 1..=300 {
    store_save(tab, save, code: "parish-{number}", is_heard: false)
  }

  tab.press_in(css(".masthead .office"), "enter")
  press_all(tab, ["p", "enter"])
  expect pending_lines(tab)
    == List.filled_by(300, at => "Parish Office No. {at + 1}, 40 forms sent")
  expect not tab.overflows_horizontally(css("html, .pending, .pending ul, .pending button"))
  for box in tab.bounding_boxes(css(".pending, .pending h2, .pending footer")) {
    expect box.x >= 0.0 and box.x + box.width <= 320.0
    expect box.y >= 0.0 and box.y + box.height <= 700.0
  }

  press_all(tab, ["down", "down", "tab", "enter", "escape"])
  expect tab.is_focused("Throw out Parish Office No. 2") and pending_lines(tab).size == 300
  press_all(tab, ["enter", "tab", "enter"])
  expect tab.is_focused("Parish Office No. 3, 40 forms sent") and pending_lines(tab).size == 299

  tab.press("end")
  last = tab.bounding_box("Parish Office No. 300, 40 forms sent")
  expect last.y + last.height <= tab.bounding_box(css(".pending footer")).y
  tab.press("enter")
  wait_for_office(tab)
  expect tab.texts(css(".office, .total")) == ["Parish Office No. 300", "40 forms sent"]
}

test "the focus stays in the list as its last lines go, and then returns to the menu" {
  tab = open_game("/?office=parish-4")
  for number in [2, 3] { store_save(tab, save_of([]), code: "parish-{number}") }
  tab.press_in(css(".masthead .office"), "enter")
  press_all(tab, ["p", "enter", "tab", "tab", "tab", "tab", "enter", "tab", "enter"])
  expect tab.is_focused("Parish Office No. 2, no forms sent")
  press_all(tab, ["tab", "enter", "tab", "enter"])
  expect pending_lines(tab) == [nothing_pending] and tab.is_focused(css(".pending h2"))
  press_all(tab, ["down", "escape"])
  expect pending_lines(tab) == [] and tab.is_focused(css(".masthead .office"))
}
