import test_tabs { BrowserTab, css, role, wait }
import ../form { Form }
import ../playing {
  ask_for_new, buy_correction, call, clerk_says, fill_in, give_up, open_game, pencil_in,
  permit_holders, reload_game, send, verdict, wait_for_office,
}
import ../samples { form_with, vicars_attempt, vicars_form }
import ../stored { fees_paid, meanwhile, stored_save }

with test_tabs

const full_fee = "The fee is halved if your map explains every stamp."
const half_fee = "Your map explains every stamp, so that's half price."
const to_bathtub = "Change Pond to Bathtub, and it will be approved."

fn buttons(tab: BrowserTab) -> List<Text> { tab.texts(css(".clerk button")) }

test "a client's returned form can be corrected, and the changed form still has to be sent" {
  set_time_limit(2m)
  tab = open_game("/?office=parish-2")
  send(tab, Form())
  expect clerk_says(tab) == "The clerk only corrects clients' forms." and buttons(tab) == []
  fill_in(tab, vicars_attempt())
  expect clerk_says(tab) == "" and buttons(tab) == []

  tab.click("Submit form")
  expect verdict(tab) == "No. 2: returned by Waterworks." and clerk_says(tab) == full_fee
  before = (tab.screen(), stored_save(tab))
  tab.click("Buy a correction for 6")
  tab.click("Not now")
  expect (tab.screen(), stored_save(tab)) == before
  expect tab.count(css("del, ins, .struck, .inked, .corrected")) == 0

  buy_correction(tab, 6)
  expect clerk_says(tab) == to_bathtub
  expect tab.texts(css(".clerk del, .struck")) == ["Pond", "Pond"]
  expect tab.texts(css(".clerk ins, .inked")) == ["Bathtub", "Bathtub"]

  tab.click("Make the change")
  expect verdict(tab) == "Not yet submitted." and permit_holders(tab) == []
  expect clerk_says(tab) == "" and tab.count(css(".struck, .inked")) == 0
  tab.click("Submit form")
  expect verdict(tab) == "No. 3: approved!" and permit_holders(tab) == ["Yourself", "Canon Bell"]

  // Looking again is free, in anyone's name, and even once the permit has been won.
  call(tab, "Canon Bell")
  tab.click("Copy form 2")
  expect clerk_says(tab) == to_bathtub and buttons(tab) == ["Make the change"]
}

test "the fee is halved once the map explains every stamp" {
  set_time_limit(2m)
  tab = open_game("/?office=parish-2")
  for form in [Form(), vicars_attempt()] { send(tab, form) }
  pencil_in(tab, "Waterworks", ["Pond"])
  expect tab.texts(css(".agreement")) == ["It explains 1 of 2 stamps."]
  expect buttons(tab) == ["Buy a correction for 6"] and clerk_says(tab) == full_fee
  pencil_in(tab, "Trades", ["Baker"])
  expect clerk_says(tab) == half_fee

  buy_correction(tab, 3)
  pencil_in(tab, "Waterworks", ["Pond"])
  pencil_in(tab, "Trades", ["Baker"])
  reload_game(tab)
  expect verdict(tab) == "No. 2: returned by Waterworks."
  expect clerk_says(tab) == to_bathtub and buttons(tab) == ["Make the change"]
  expect tab.texts(css(".fees, .correction")) == ["1 correction, fees of 3", "Pond to Bathtub"]
}

test "larger offices charge more" {
  set_time_limit(2m)
  (office, form, desk, fee, sentence) = each(
    (
      "town-12",
      form_with([:admiral, :wagon, :bucket, :apples]),
      "Motives",
      8,
      "Change Eggs to Music, and it will be approved.",
    ),
    (
      "ministry-99",
      form_with([:vicar, :top_hat, :bathtub]),
      "Hats",
      12,
      "Change White to Brown, and 2 other answers.",
    ),
  )
  tab = open_game("/?office={office}")
  send(tab, form)
  expect verdict(tab) == "No. 1: returned by {desk}."
  buy_correction(tab, fee)
  expect clerk_says(tab) == sentence
}

test "a larger office's fee is halved too" {
  set_time_limit(2m)
  tab = open_game("/?office=town-12")
  send(tab, form_with([:admiral, :wagon, :bucket, :apples]))
  expect verdict(tab) == "No. 1: returned by Motives."
    and buttons(tab) == ["Buy a correction for 8"]
  pencil_in(tab, "Motives", ["Eggs"])
  buy_correction(tab, 4)
  expect clerk_says(tab) == "Change Eggs to Music, and it will be approved."
  expect tab.texts(css(".fees")) == ["1 correction, fees of 4"]
}

test "nothing is offered once the client has a permit, or the regulations have been read" {
  set_time_limit(2m)
  tab = open_game("/?office=parish-2")
  send(tab, vicars_attempt())
  expect buttons(tab) == ["Buy a correction for 6"]
  if each(true, false) {
    send(tab, vicars_form())
    tab.click("Copy form 1")
  } else {
    give_up(tab)
  }

  expect verdict(tab) == "No. 1: returned by Waterworks."
  expect clerk_says(tab) == "" and buttons(tab) == []
}

test "a correction can be bought, made and sent by keyboard" {
  tab = open_game("/?office=parish-2")
  send(tab, vicars_attempt())
  tab.press_in("Submit form", "tab")
  expect tab.is_focused("Buy a correction for 6")
  tab.press("enter")
  tab.press("escape")
  expect tab.is_focused("Buy a correction for 6")
  tab.press("enter")
  tab.press_in("Pay 6", "enter")
  expect tab.is_focused("Make the change") and clerk_says(tab) == to_bathtub
  tab.press("enter")
  expect tab.is_focused("Submit form") and verdict(tab) == "Not yet submitted."
  tab.press("enter")
  expect verdict(tab) == "No. 2: approved!"
}

const no_charge = "Your file has changed in another tab, so nothing was charged."

test "a correction that's confirmed in two tabs is paid for once" {
  set_time_limit(2m)
  first = open_game("/?office=parish-2")
  send(first, form_with([:admiral]))
  second = open_game("/?office=parish-2")
  for tab in [first, second] { tab.click("Buy a correction for 6") }
  for tab in [first, second] { tab.click("Pay 6") }
  for tab in [first, second] {
    expect clerk_says(tab) == "Change Cottage to Castle, and 2 other answers."
    expect tab.texts(css(".fees")) == ["1 correction, fees of 6"]
  }

  expect second.is_visible(no_charge) and not first.is_visible(no_charge)
}

test "confirming costs nothing if another tab has bought it, won that permit or given up" {
  set_time_limit(3m)
  tab = open_game("/?office=parish-2")
  send(tab, vicars_attempt())
  tab.click("Buy a correction for 6")
  move = each("buy", "win", "give up")
  meanwhile(tab, each(true, false), other => match move {
    "buy" => buy_correction(other, 6)
    "win" => send(other, vicars_form())
    else => give_up(other)
  })

  tab.click("Pay 6")
  expect tab.is_visible(no_charge)
  expect fees_paid(tab) == if move == "buy" { [6] } else { [] }
  expect clerk_says(tab) == if move == "buy" { to_bathtub } else { "" }
}

test "if another tab changes the map meanwhile, the lower fee is charged" {
  set_time_limit(3m)
  tab = open_game("/?office=parish-2")
  send(tab, vicars_attempt())
  shown = each(6, 3)
  if shown == 3 { pencil_in(tab, "Waterworks", ["Pond"]) }
  tab.click("Buy a correction for {shown}")
  meanwhile(tab, each(true, false), other => pencil_in(other, "Waterworks", ["Pond"]))
  tab.click("Pay {shown}")
  expect fees_paid(tab) == [3] and clerk_says(tab) == to_bathtub
}

test "leaving the office while asked to pay buys nothing" {
  set_time_limit(2m)
  tab = open_game("/?office=parish-2")
  send(tab, vicars_attempt())
  ask_for_new(tab, :parish)
  wait_for_office(tab)
  tab.back()
  wait_for_office(tab)
  tab.click("Buy a correction for 6")
  tab.forward()
  wait_for_office(tab)
  expect not tab.is_visible("Pay 6") and fees_paid(tab) == []
}
