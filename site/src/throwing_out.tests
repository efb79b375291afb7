// What a game keeps when it's thrown out, and what puts it back on the pending list.
import test_tabs { css }
import ./form { Form }
import ./playing {
  buy_correction, clerk_says, fill_in, go_to, listed, nothing_pending, open_game, pencil_in,
  permit_holders, reload_game, send, throw_out, verdict, wait_for_office,
}
import ./samples { admirals_form, bakers_form, form_with, vicars_attempt, vicars_form }
import ./stored { fees_paid, meanwhile, parish_cards, save_of, store_save, stored_save }

with test_tabs

test "a game that's thrown out is kept whole, and is won with the score that it earned" {
  set_time_limit(3m)
  tab = open_game("/?office=parish-2")
  for form in [Form(), vicars_attempt(), vicars_form(), bakers_form()] { send(tab, form) }
  pencil_in(tab, "Hats", ["Crown"])
  other = open_game("/?office=town-12")
  throw_out(other, "Parish Office No. 2")
  expect listed(other) == [nothing_pending]

  for is_reloaded in [false, true] {
    if is_reloaded { reload_game(tab) }
    expect tab.texts(css(".total, .map .pattern")) == ["4 forms sent", "Crown"]
    expect permit_holders(tab) == ["Yourself", "Canon Bell", "Miss Leaven"]
    expect tab.count(css(".toast[data-kind=warning]")) == 0
  }

  fill_in(tab, vicars_form())
  expect verdict(tab) == "No. 3: approved!" and listed(other) == [nothing_pending]
  send(tab, admirals_form())
  expect tab.texts(css(".celebration h2")) == ["Three permits in 5 forms"]
  expect listed(other) == ["Parish Office No. 2, 5 forms sent"]
}

test "throwing out keeps the unsent form, and a visit with no move doesn't list the game again" {
  set_time_limit(2m)
  tab = open_game("/?office=parish-2")
  send(tab, form_with([:cake]))
  tab.click("Vicar")
  go_to(tab, "town-12")
  throw_out(tab, "Parish Office No. 2")
  tab.back()
  wait_for_office(tab)
  for shown in [tab, open_game("/?office=parish-2")] {
    expect shown.texts(css(".total")) == ["1 form sent"]
    expect shown.is_checked("Vicar") and shown.is_checked("Cake")
  }

  go_to(tab, "town-12")
  expect listed(tab) == [nothing_pending]
}

// This is written out, since it's what browsers hold already.
test "a game that an earlier version threw out is off the list, and opens with its form" {
  tab = open_game("/?office=town-12")
  sent = `[{"answers":["baker","cottage","white","placid","bonnet","pond","cake","eggs"]}]`
  rest = `"is_closed":false,"receipts":[],"is_thrown_out":true`
  store_save(tab, "\{\"sent\":{sent},\"map\":{parish_cards},{rest}}")
  expect listed(tab) == [nothing_pending]
  go_to(tab, "parish-2")
  expect verdict(tab) == "No. 1: returned by Trades." and tab.count(css(".toast")) == 0
}

test "whichever save is thrown out, its office opens as it would have, and a move lists it again" {
  set_time_limit(3m)
  tab = open_game("/?office=parish-2")
  tab.click("Cake")
  store_save(tab, save_of([Form(), vicars_form()]), kind: :legacy, is_heard: false)
  cases: List<(Text?, Int, Int)> = [
    (none, 2, 0),
    (save_of([Form()], map: "[]"), 1, 1),
    ("damaged", 2, 1),
  ]
  (current, forms, messages) = each(cases)
  go_to(tab, "parish-4")
  store_save(tab, current, is_heard: false)
  throw_out(tab, "Parish Office No. 2")
  expect listed(tab) == [nothing_pending] and stored_save(tab, kind: :legacy) is not none

  go_to(tab, "parish-2")
  expect tab.count(css(".ledger .copy")) == forms and tab.is_checked("Cake")
  expect tab.count(css(".toast")) == messages
  other = open_game("/?office=parish-4")
  expect listed(other) == [nothing_pending]
  send(tab, form_with([:vicar]))
  expect verdict(tab) == "No. {forms + 1}: returned by Waterworks."
  expect listed(other) == ["Parish Office No. 2, {forms + 1} forms sent"]
}

test "a tab that has the game open keeps it, and lists it again by a move, whether or not it hears" {
  set_time_limit(3m)
  tab = open_game("/?office=parish-2")
  for form in [Form(), vicars_form()] { send(tab, form) }
  meanwhile(tab, each(true, false), other => {
    go_to(other, "parish-4")
    throw_out(other, "Parish Office No. 2")
    expect listed(other) == [nothing_pending]
  })

  expect tab.count(css(".ledger .copy")) == 2
  send(tab, form_with([:vicar]))
  expect verdict(tab) == "No. 3: returned by Waterworks."
    and tab.count(css(".toast[data-kind=warning]")) == 0
  go_to(tab, "parish-4")
  expect listed(tab) == ["Parish Office No. 2, 3 forms sent"]
}

test "throwing out changes no winner's score, and sells no correction twice" {
  set_time_limit(3m)
  tab = open_game("/?office=parish-2")
  send(tab, vicars_attempt())
  has_won = each(true, false)
  if has_won {
    for form in [vicars_form(), bakers_form(), admirals_form()] { send(tab, form) }
  } else {
    buy_correction(tab, 6)
  }

  go_to(tab, "parish-4")
  throw_out(tab, "Parish Office No. 2")
  go_to(tab, "parish-2")
  if has_won {
    expect tab.texts(css(".won strong")) == ["Three permits in 4 forms."]
  } else {
    tab.click("Copy form 1")
    expect clerk_says(tab) == "Change Pond to Bathtub, and it will be approved."
    expect fees_paid(tab) == [6]
  }

  other = open_game("/?office=parish-4")
  expect listed(other) == [nothing_pending]
  send(tab, Form())
  expect listed(other) == ["Parish Office No. 2, {if has_won { 5 } else { 2 }} forms sent"]
}

test "resending a saved form, ticking and muting aren't moves, but circling an answer is" {
  set_time_limit(2m)
  tab = open_game("/?office=parish-2")
  send(tab, form_with([:cake]))
  other = open_game("/?office=town-12")
  throw_out(other, "Parish Office No. 2")
  send(tab, form_with([:cake]))
  expect verdict(tab) == "No. 1: returned by Trades."
  for label in ["Vicar", "Mute"] { tab.click(label) }
  expect listed(other) == [nothing_pending]
  pencil_in(tab, "Hats", ["Crown"])
  expect listed(other) == ["Parish Office No. 2, 1 form sent"]
}
