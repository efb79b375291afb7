import json
import test_tabs { BrowserTab, css, wait }
import ./form { Answer }
import ./mapping { blank_map }
import ./playing {
  ask_for_new, buy_correction, clerk_says, notices, open_game, pencil_in, permit_holders,
  reload_game, verdict, wait_for_office,
}
import ./procedure { Desk }
import ./samples { objector, sample_office, vicars_form, waver }
import ./stored { fees_paid, open_with_save, save_of, store_save, stored_save, unreadable_save }

with test_tabs

fn cards(tab: BrowserTab) -> Text { tab.texts(css(".desk .heading strong")).join(" ") }

const blank_cards = "Trades Conduct Hats Waterworks Motives Loopholes"

// This is written out, since it's what browsers hold already.
test "a game that the first version saved is taken as it is" {
  tab = open_with_save(
    `{"sent":[{"answers":["vicar","wagon","white","placid","crown","bucket","grass","eggs"]}],`
      + `"map":[{"department":"loopholes","pattern":["eggs"],"duty":{"waves_past":3}},`
      + `{"department":"motives","pattern":[],"duty":"objects"},`
      + `{"department":"hats","pattern":["cake","crown"],"duty":"objects"},`
      + `{"department":"trades","pattern":[],"duty":"objects"},`
      + `{"department":"conduct","pattern":[],"duty":"objects"},`
      + `{"department":"waterworks","pattern":[],"duty":"objects"}],"is_closed":false}`,
    kind: :legacy,
  )
  expect verdict(tab) == "No. 1: approved!"
  if each(false, true) {
    tab.click("Cake")
    tab.click("Submit form")
    reload_game(tab)
    expect verdict(tab) == "No. 2: approved!"
  }

  expect cards(tab) == "Loopholes Motives Hats Trades Conduct Waterworks"
  expect tab.texts(css(".map .pattern")) == ["Eggs", "Crown with Cake"]
  expect tab.value("How far Loopholes waves") == "3"
}

test "a saved map that isn't of this office's desks is replaced, and the forms are kept" {
  set_time_limit(2m)
  blank = blank_map(sample_office().desks)
  maps: List<List<Desk>> = [
    [],
    blank[1..],
    blank + [blank[0]],
    [blank[1]] + blank[1..],
    [objector(:rations, [:cake])] + blank[1..],
    [waver(:trades, [:cake], 1)] + blank[1..],
    blank[..5] + [objector(:loopholes, [:cake])],
    blank[..5] + [waver(:loopholes, [:cake], 0)],
    blank[..5] + [waver(:loopholes, [:cake], 4)],
  ]
  for map in maps {
    tab = open_with_save(save_of([vicars_form()], map: json.encode(map)))
    expect cards(tab) == blank_cards and tab.count(css(".map .pattern")) == 0
    expect verdict(tab) == "No. 1: approved!"
    tab.close()
  }
}

test "the new map can be drawn on, and outlasts a visit to an office with other desks" {
  set_time_limit(2m)
  tab = open_with_save(save_of([vicars_form()], map: "[]"))
  pencil_in(tab, "Trades", ["Baker"])
  ask_for_new(tab, :town)
  wait_for_office(tab)
  tab.back()
  wait_for_office(tab)
  expect cards(tab) == blank_cards and tab.texts(css(".map .pattern")) == ["Baker"]
}

test "such a map is replaced when another tab saves it, whether or not this one hears" {
  tab = open_game("/")
  store_save(tab, save_of([vicars_form()], map: "[]"), is_heard: each(true, false))
  tab.click("Submit form")
  expect cards(tab) == blank_cards and verdict(tab) == "No. 2: returned by Trades."
}

test "replacing a map doesn't reopen a game whose regulations have been read" {
  tab = open_with_save(
    save_of([vicars_form()], map: "[]", is_closed: true),
    kind: each(:current, :legacy),
  )
  expect tab.texts(css(".outcome")) == ["You gave up with 1 permit out of 3, after 1 form."]
}

const file_message = "Your file at this office couldn't be read, so a new one has been opened."

const map_message =
  "Your map of this office couldn't be read, so you have a blank one. Your forms are safe."

const earlier_message =
  "Your latest file at this office couldn't be read, so an earlier copy has been opened."

test "a player is told when their file is started afresh, until there's a good one" {
  tab = open_with_save(unreadable_save)
  expect notices(tab) == [file_message] and tab.count(css(".entries")) == 0
  tab.click("Submit form")
  reload_game(tab)
  expect verdict(tab) == "No. 1: returned by Trades." and notices(tab) == []
}

test "a player is told when only their map is replaced" {
  tab = open_with_save(save_of([vicars_form()], map: "[]"))
  expect notices(tab) == [map_message]
  expect cards(tab) == blank_cards and tab.count(css(".map .pattern")) == 0
  expect verdict(tab) == "No. 1: approved!"
  expect permit_holders(tab) == ["Yourself", "Canon Bell"]
}

test "a game from before corrections opens with none, and one that's bought outlasts a damaged map" {
  set_time_limit(2m)
  blank = json.encode(blank_map(sample_office().desks))
  tab = open_with_save(
    `{"sent":[{"answers":["vicar","wagon","white","placid","crown","pond","grass","eggs"]}],`
      + `"map":`
      + blank
      + `,"is_closed":false}`,
    kind: each(:current, :legacy),
  )
  expect notices(tab) == [] and fees_paid(tab) == []
  buy_correction(tab, 6)

  saved = stored_save(tab) else panic("the correction was saved")
  store_save(tab, saved.replace(blank, "[]"), is_heard: false)
  reload_game(tab)
  expect notices(tab) == [map_message]
  expect clerk_says(tab) == "Change Pond to Bathtub, and it will be approved."
  pencil_in(tab, "Hats", ["Crown"])
  expect fees_paid(tab) == [6]
}

type Save = absent | good | wrong_map | unreadable

// A save that can be read has one form, and a good map has one guess.
fn save_text(save: Save, guess: Answer) -> Text? {
  map = [objector(:trades, [guess])] + blank_map(sample_office().desks)[1..]
  match save {
    :absent => none
    :good => save_of([vicars_form()], map: json.encode(map))
    :wrong_map => save_of([vicars_form()], map: "[{json.encode(map[0])}]")
    :unreadable => Text(unreadable_save)
  }
}

// The current save guesses Vicar, and the legacy one guesses Baker.
table outcome(current: Save, legacy: Save) -> (Int, List<Text>, List<Text>) {
  :good                  | _                      => (1, ["Vicar"], [])
  :wrong_map             | _                      => (1, [], [map_message])
  :absent                | :absent                => (0, [], [])
  :absent                | :good                  => (1, ["Baker"], [])
  :absent                | :wrong_map             => (1, [], [map_message])
  :unreadable            | :good                  => (1, ["Baker"], [earlier_message])
  :unreadable            | :wrong_map             => (1, [], [earlier_message])
  :absent or :unreadable | :absent or :unreadable => (0, [], [file_message])
}

fn forms_guesses_and_notices(tab: BrowserTab) -> (Int, List<Text>, List<Text>) {
  (tab.count(css(".ledger .copy")), tab.texts(css(".map .pattern")), notices(tab))
}

test "whatever is in the two places for a save, the player is told just what they've lost" {
  set_time_limit(3m)
  tab = open_game("/")
  current = each(Save.all)
  for legacy in Save.all {
    store_save(tab, save_text(current, :vicar), is_heard: false)
    store_save(tab, save_text(legacy, :baker), kind: :legacy, is_heard: false)
    reload_game(tab)
    expect forms_guesses_and_notices(tab) == outcome(current, legacy)
  }
}

// A tab that has the game open still holds a good copy, which it saves over one that can't be read.
test "damage during a game is reported just if it costs something, even if the tab doesn't hear" {
  set_time_limit(3m)
  tab = open_with_save(save_text(:good, :vicar) else panic("there is a save"))
  damage = each(Save.wrong_map, Save.unreadable)
  store_save(tab, save_text(damage, :vicar), is_heard: each(true, false))
  tab.click("Cake")
  tab.click("Submit form")
  expect forms_guesses_and_notices(tab)
    == if damage is :wrong_map { (2, [], [map_message]) } else { (2, ["Vicar"], []) }
}

test "the message stays until it's dismissed, or the player leaves that office" {
  set_time_limit(2m)
  tab = open_with_save(unreadable_save)
  tab.click("Submit form")
  wait(20s)
  expect notices(tab) == [file_message]
  if each(true, false) { tab.click("Noted") } else { ask_for_new(tab, :parish) }

  expect notices(tab) == []
}
