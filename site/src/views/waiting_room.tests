import random
import test_tabs { BrowserTab, css, open_tab, role, wait }
import ../office { Address, Office }
import ../playing { ask_for_new, call, open_game, send, verdict, wait_for_office }
import ../samples { vicars_form }
import ../stored { store_save }

with test_tabs

fn address_of(tab: BrowserTab) -> Address {
  Address.parse(tab.address().replace("/?office=", "")) else panic("the address names an office")
}

fn expect_waiting_room(tab: BrowserTab) {
  notice = "Please wait. {address_of(tab).title()} is at lunch."
  expect tab.texts(css("h1, [role=alert]")) == ["Returned With Corrections", notice]
  expect tab.count(css(".office, .who, .application, .ledger, .map")) == 0
}

test "the title and a notice are shown until the office is ready" {
  set_time_limit(3m)
  tab = open_tab("/?office=parish-364")
  expect tab.texts(css("h1")) == ["Returned With Corrections"]
  expect tab.texts(role(:alert)) == ["Please wait. Parish Office No. 364 is at lunch."]

  wait_for_office(tab)
  expect tab.texts(role(:alert)) == []
  expect tab.texts(css(".who strong"))[1..] == ["Rev. Tithe", "Adm. Keel", "Mr Cobb"]
  expect tab.texts(css(".who small"))[1..]
    == ["Vicar, Castle, Apples", "Admiral, Bonnet, Apples", "Baker, Wagon, White, Crown"]
  tab.click("Submit form")
  expect verdict(tab) == "No. 1: returned by Trades."
}

test "every way to an office leads through its waiting room" {
  set_time_limit(2m)
  tab = open_tab("/")
  expect_waiting_room(tab)
  for way in ["new", "back", "forward", "reload", "link"] {
    wait_for_office(tab)
    match way {
      "new" => ask_for_new(tab, :parish)
      "back" => tab.back()
      "forward" => tab.forward()
      "reload" => tab.reload()
      else => tab.visit("/?office=town-12")
    }

    expect_waiting_room(tab)
  }
}

test "an office that's left while it opens never takes over, and hasn't been played" {
  set_time_limit(2m)
  tab = open_game("/?office=parish-2")
  tab.click("Submit form")
  ask_for_new(tab, :ministry)
  expect_waiting_room(tab)
  ministry = address_of(tab)
  tab.back()
  for _ in 0..2 {
    wait(1s)
    expect tab.texts(css(".office, .total")) == ["Parish Office No. 2", "1 form sent"]
    expect verdict(tab) == "No. 1: returned by Trades."
  }

  // With every other Ministry played, it's the only one that can be offered.
  for number in 1..=999 {
    if number == ministry.number { continue }
    store_save(
      tab,
      `{"sent":[],"map":[]}`,
      code: "ministry-{number}",
      kind: :legacy,
      is_heard: false,
    )
  }

  ask_for_new(tab, :ministry)
  expect address_of(tab) == ministry
}

test "the page doesn't reopen at an office that was left before it opened" {
  tab = open_game("/?office=parish-4")
  tab.visit("/?office=town-12")
  tab.close()
  expect open_tab("/").address() == "/?office=parish-4"
}

// An office takes 10 ms to open here, so these pauses leave some waits early and let others end.
test "however fast a player moves, all that's shown is of the office that the address names" {
  set_time_limit(3m)
  tab = open_game("/")
  var history = List<(Address, List<Text>)>()
  for place, form in ["Baker", "Vicar", "Admiral"] {
    if place > 0 { ask_for_new(tab, :parish) }
    tab.click(form)
    tab.click("Submit form")
    clients = Office.at(address_of(tab)).clients.map(client => client.name)
    shown = [address_of(tab).title(), "Yourself"] + clients + [verdict(tab), "1 form sent"]
    history.push((address_of(tab), shown))
  }

  var rng = random.new(1), at = 2, games_seen = 0
  for _ in 0..24 {
    goes_back = at == 2 or (at == 1 and rng.chance(0.5))
    if goes_back { tab.back() } else { tab.forward() }
    at += if goes_back { -1 } else { 1 }
    (address, shown) = history[at]
    expect address_of(tab) == address
    expect_waiting_room(tab)

    wait(4ms * rng.below(4))
    if tab.is_visible(css(".office")) {
      expect tab.texts(css(".office, .who strong, .verdict, .total")) == shown
      games_seen += 1
    } else {
      expect_waiting_room(tab)
    }
  }

  expect 0 < games_seen < 24
}

test "a remark about a client doesn't follow the player to another office" {
  set_time_limit(2m)
  tab = open_game("/")
  send(tab, vicars_form())
  call(tab, "Miss Leaven")
  tab.click("Copy form 1")
  expect tab.count(css(".toast"), showing: "Canon Bell") == 1
  expect tab.count(css(".toast"), showing: "Miss Leaven") == 1

  ask_for_new(tab, :parish)
  expect tab.texts(css(".toast")) == []
}
