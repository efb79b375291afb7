import test_tabs { BrowserTab, css }
import ../form { Form }
import ../playing {
  buy_correction, call, clerk_says, fill_in, open_game, pencil_in, reload_game, send, verdict,
}
import ../samples { form_with, vicars_attempt, vicars_form }

with test_tabs

const full_fee = "The fee is halved if your map explains every stamp."
const half_fee = "Your map explains every stamp, so that's half price."
const to_bathtub = "Change Pond to Bathtub, and it will be approved."

fn buttons(tab: BrowserTab) -> List<Text> { tab.texts(css(".clerk button")) }

fn permit_holders(tab: BrowserTab) -> List<Text> {
  tab.texts(css("[role=tab]:has(.granted) strong"))
}

test "a client's returned form can be corrected, and the changed form still has to be sent" {
  set_time_limit(2m)
  tab = open_game("/?office=parish-2")
  send(tab, Form())
  expect clerk_says(tab) == "The clerk only corrects clients' forms." and buttons(tab) == []
  fill_in(tab, vicars_attempt())
  expect clerk_says(tab) == "" and buttons(tab) == []

  tab.click("Submit form")
  expect verdict(tab) == "No. 2: returned by Waterworks." and clerk_says(tab) == full_fee
  before = (tab.screen(), tab.stored(:unsent, "casefile-parish-2"))
  tab.click("Buy a correction for 6")
  tab.click("Not now")
  expect (tab.screen(), tab.stored(:unsent, "casefile-parish-2")) == before

  buy_correction(tab, 6)
  expect clerk_says(tab) == to_bathtub
  expect tab.texts(css(".clerk del, .struck")) == ["Pond", "Pond"]
  expect tab.texts(css(".clerk ins, .inked")) == ["Bathtub", "Bathtub"]

  tab.click("Make the change")
  expect verdict(tab) == "Not yet submitted." and permit_holders(tab) == []
  expect clerk_says(tab) == "" and tab.count(css(".struck, .inked")) == 0
  tab.click("Submit form")
  expect verdict(tab) == "No. 3: approved!" and permit_holders(tab) == ["Yourself", "Canon Bell"]

  // Looking again is free, in anyone's name, and even once the permit has been won.
  call(tab, "Canon Bell")
  tab.click("Copy form 2")
  expect clerk_says(tab) == to_bathtub and buttons(tab) == ["Make the change"]
}

test "the fee is halved once the map explains every stamp" {
  set_time_limit(2m)
  tab = open_game("/?office=parish-2")
  for form in [Form(), vicars_attempt()] { send(tab, form) }
  pencil_in(tab, "Waterworks", ["Pond"])
  expect tab.texts(css(".agreement")) == ["It explains 1 of 2 stamps."]
  expect buttons(tab) == ["Buy a correction for 6"] and clerk_says(tab) == full_fee
  pencil_in(tab, "Trades", ["Baker"])
  expect clerk_says(tab) == half_fee

  buy_correction(tab, 3)
  pencil_in(tab, "Waterworks", ["Pond"])
  pencil_in(tab, "Trades", ["Baker"])
  reload_game(tab)
  expect verdict(tab) == "No. 2: returned by Waterworks."
  expect clerk_says(tab) == to_bathtub and buttons(tab) == ["Make the change"]
}

test "larger offices charge more" {
  set_time_limit(2m)
  (office, form, desk, fee, sentence) = each(
    (
      "town-12",
      form_with([:admiral, :wagon, :bucket, :apples]),
      "Motives",
      8,
      "Change Eggs to Music, and it will be approved.",
    ),
    (
      "ministry-99",
      form_with([:vicar, :top_hat, :bathtub]),
      "Hats",
      12,
      "Change White to Brown, and 2 other answers.",
    ),
  )
  tab = open_game("/?office={office}")
  send(tab, form)
  expect verdict(tab) == "No. 1: returned by {desk}."
  buy_correction(tab, fee)
  expect clerk_says(tab) == sentence
}

test "nothing is offered once the client has a permit, or the regulations have been read" {
  set_time_limit(2m)
  tab = open_game("/?office=parish-2")
  send(tab, vicars_attempt())
  expect buttons(tab) == ["Buy a correction for 6"]
  if each(true, false) {
    send(tab, vicars_form())
    tab.click("Copy form 1")
  } else {
    tab.click("Give up")
    tab.click("Show me")
  }

  expect verdict(tab) == "No. 1: returned by Waterworks."
  expect clerk_says(tab) == "" and buttons(tab) == []
}

test "a correction can be bought, made and sent by keyboard" {
  tab = open_game("/?office=parish-2")
  send(tab, vicars_attempt())
  tab.press_in("Submit form", "tab")
  expect tab.is_focused("Buy a correction for 6")
  tab.press("enter")
  tab.press("escape")
  expect tab.is_focused("Buy a correction for 6")
  tab.press("enter")
  tab.press_in("Pay 6", "enter")
  expect tab.is_focused("Make the change") and clerk_says(tab) == to_bathtub
  tab.press("enter")
  expect tab.is_focused("Submit form") and verdict(tab) == "Not yet submitted."
  tab.press("enter")
  expect verdict(tab) == "No. 2: approved!"
}
