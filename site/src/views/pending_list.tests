import json
import test_tabs { BrowserTab, css }
import ../form { Form }
import ../playing { open_game, pencil_in, send, verdict, wait_for_office }
import ../samples { admirals_form, bakers_form, form_with, vicars_form }

with test_tabs

const nothing = "Nothing is pending elsewhere."

fn go_to(tab: BrowserTab, code: Str) {
  tab.visit("/?office={code}")
  wait_for_office(tab)
}

fn send_untouched_at(tab: BrowserTab, codes: [Str]) {
  for code in codes {
    go_to(tab, code)
    tab.click("Submit form")
  }
}

fn open_list(tab: BrowserTab) {
  tab.click(css(".masthead .office"))
  tab.click("Pending applications")
}

// What the open list says, which is its lines or else that there are none.
fn lines(tab: BrowserTab) -> List<Text> { tab.texts(css(".pending .resume, .pending > p")) }

fn listed(tab: BrowserTab) -> List<Text> {
  open_list(tab)
  shown = lines(tab)
  tab.click("Close")
  shown
}

fn resume(tab: BrowserTab, line: Str) {
  open_list(tab)
  tab.click(line)
  wait_for_office(tab)
}

test "a game that was left is listed, and its line leads back to it" {
  set_time_limit(2m)
  tab = open_game("/?office=parish-2")
  expect listed(tab) == [nothing]
  tab.click("Submit form")
  expect listed(tab) == [nothing]

  go_to(tab, "town-12")
  tab.click("Vicar")
  expect listed(tab) == ["Parish Office No. 2, 1 form sent"]
  resume(tab, "Parish Office No. 2, 1 form sent")
  expect tab.texts(css(".office, .total")) == ["Parish Office No. 2", "1 form sent"]
  expect verdict(tab) == "No. 1: returned by Trades." and listed(tab) == [nothing]

  tab.back()
  wait_for_office(tab)
  expect tab.texts(css(".office")) == ["Town Hall No. 12"]
}

test "the lines are in order of size and number, and keep up with other tabs" {
  set_time_limit(3m)
  tab = open_game("/?office=parish-2")
  send_untouched_at(tab, ["ministry-99", "town-12", "parish-100", "parish-9"])
  go_to(tab, "town-12")
  for _ in 0..2 { send(tab, form_with([:vicar])) }
  go_to(tab, "parish-10")
  pencil_in(tab, "Rations", ["Grass"])
  go_to(tab, "parish-2")
  expect listed(tab) == [
    "Parish Office No. 9, 1 form sent",
    "Parish Office No. 10, no forms sent",
    "Parish Office No. 100, 1 form sent",
    "Town Hall No. 12, 2 forms sent",
    "Ministry No. 99, 1 form sent",
  ]

  other = open_game("/?office=town-12")
  send(other, form_with([:admiral]))
  open_list(tab)
  expect lines(tab)[3] == "Town Hall No. 12, 3 forms sent"
  send(other, form_with([:cake]))
  expect lines(tab)[3] == "Town Hall No. 12, 4 forms sent"
}

test "a game is pending until its regulations are read, even if it has been won" {
  set_time_limit(3m)
  tab = open_game("/?office=parish-2")
  for form in [vicars_form(), bakers_form(), admirals_form()] { send(tab, form) }
  tab.click("Finish my map first")
  send_untouched_at(tab, ["town-12"])
  tab.click("Give up")
  tab.click("Show me")
  expect listed(tab) == ["Parish Office No. 2, 3 forms sent"]

  resume(tab, "Parish Office No. 2, 3 forms sent")
  tab.click("Read the regulations")
  go_to(tab, "ministry-99")
  expect listed(tab) == [nothing]
}

const parish_cards = `[{"department":"trades","pattern":[],"duty":"objects"},`
  + `{"department":"conduct","pattern":[],"duty":"objects"},`
  + `{"department":"hats","pattern":[],"duty":"objects"},`
  + `{"department":"waterworks","pattern":[],"duty":"objects"},`
  + `{"department":"motives","pattern":[],"duty":"objects"},`
  + `{"department":"loopholes","pattern":[],"duty":{"waves_past":1}}]`

// This is how the first version saved a game at parish-2, and today's version can read it too.
fn save_of(forms: List<Form>, map: Str = parish_cards, is_closed: Bool = false) -> Text {
  "\{\"sent\":{json.encode(forms)},\"map\":{map},\"is_closed\":{is_closed}}"
}

test "a line counts the save that its office would open with, and is left out if there's none" {
  set_time_limit(2m)
  (one, two) = (save_of([Form()]), save_of([Form(), vicars_form()]))
  (no_cards, finished) = (save_of([Form()], map: "[]"), save_of([Form()], is_closed: true))
  unreadable: Text = `{"sent":[{"answers":["cake"]}]}`
  (one_sent, two_sent) = ("Parish Office No. 2, 1 form sent", "Parish Office No. 2, 2 forms sent")
  cases: List<(Text?, Text?, Text)> = [
    (none, one, one_sent),
    (unreadable, one, one_sent),
    (no_cards, none, one_sent),
    (none, no_cards, one_sent),
    (two, one, two_sent),
    (no_cards, two, one_sent),
    (one, finished, one_sent),
    (finished, one, nothing),
    (unreadable, finished, nothing),
    (unreadable, none, nothing),
    (none, unreadable, nothing),
    (unreadable, unreadable, nothing),
    (save_of([Form(), Form()]), none, nothing),
  ]

  tab = open_game("/?office=town-12")
  for (today, first_version, line) in cases {
    tab.store(:unsent, "casefile-parish-2", today, is_heard: false)
    tab.store(:local, "casefile-parish-2", first_version, is_heard: false)
    expect listed(tab) == [line] and tab.count(css(".toast")) == 0
  }
}

test "a key that no office would open isn't listed" {
  tab = open_game("/?office=town-12")
  for code in ["parish-2", "parish-02", "parish-03", "parish-4.unread", "palace-7"] {
    tab.store(:unsent, "casefile-{code}", save_of([Form()]), is_heard: false)
  }

  expect listed(tab) == ["Parish Office No. 2, 1 form sent"]
}
