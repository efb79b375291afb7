import random
import test_tabs { BrowserTab, css, wait }
import ./form { Answer, Form, every_form }
import ./playing {
  ask_for_new, buy_correction, give_up, go_to, move_up, notices, open_game, pencil_in, reload_game,
  send, verdict, wait_for_office,
}
import ./samples { form_with, vicars_attempt, vicars_form }
import ./stored { stored_save }

with test_tabs

test "forms and permits outlast a reload" {
  tab = open_game("/")
  tab.click("Submit form")
  send(tab, vicars_form())
  reload_game(tab)
  expect verdict(tab) == "No. 2: approved!" and tab.count(css(".granted")) == 2
}

test "two tabs add to one file, and neither loses the other's forms" {
  (first, second) = (open_game("/"), open_game("/"))
  second.click("Vicar")
  first.click("Submit form")
  second.click("Submit form")
  send(first, vicars_form())
  expect verdict(second) == "No. 2: returned by Waterworks."
  expect verdict(first) == "No. 3: approved!"
}

// A crash can undo any recent write that isn't to the :unsent area.
fn reopen_after_crash(tab: BrowserTab) -> BrowserTab {
  for key in tab.stored_keys(:local) { tab.store(:local, key, none, is_heard: false) }
  address = tab.address()
  tab.close()
  open_game(address)
}

test "all that a game shows comes back after a crash" {
  set_time_limit(2m)
  tab = open_game("/")
  tab.click("Submit form")
  send(tab, vicars_attempt())
  buy_correction(tab, 6)
  move_up(tab, "loopholes", 2)
  tab.type("How far Loopholes waves", "3")
  pencil_in(tab, "Loopholes", ["Eggs"])
  if each(false, true) { give_up(tab) }

  reload_game(tab)
  before = tab.screen()
  expect reopen_after_crash(tab).screen() == before
}

const not_saved = "Your latest moves aren't saved, because the browser wouldn't store them. Reloading or leaving this office will lose them."

fn dismiss_warning(tab: BrowserTab) {
  expect tab.count(css(".toast[data-kind=warning]")) == 1
  tab.click("Dismiss")
  expect notices(tab) == []
}

test "each move that isn't saved brings a warning, and the next that's saved saves them all" {
  set_time_limit(2m)
  tab = open_game("/?office=parish-2")
  send(tab, Form())
  tab.set_storage_full(true)
  send(tab, form_with([:vicar]))
  expect verdict(tab) == "No. 2: returned by Waterworks." and notices(tab).size == 1
  dismiss_warning(tab)
  send(tab, form_with([:admiral]))
  expect notices(tab) == [not_saved]
  dismiss_warning(tab)
  pencil_in(tab, "Hats", ["Crown"])
  wait(1m)
  expect notices(tab) == [not_saved]

  tab.set_storage_full(false)
  send(tab, form_with([:castle]))
  expect notices(tab) == []
  reload_game(tab)
  expect tab.texts(css(".total, .map .pattern")) == ["4 forms sent", "Crown"]
}

test "a form that isn't saved yet outlasts another tab's move, or its throwing the game out" {
  set_time_limit(2m)
  tab = open_game("/?office=parish-2")
  send(tab, Form())
  tab.set_storage_full(true)
  send(tab, form_with([:vicar]))
  tab.set_storage_full(false)

  is_thrown_out = each(true, false)
  if is_thrown_out {
    playing.throw_out(open_game("/?office=parish-4"), "Parish Office No. 2")
  } else {
    send(open_game("/?office=parish-2"), form_with([:admiral]))
  }

  number = if is_thrown_out { 2 } else { 3 }
  expect verdict(tab) == "No. {number}: returned by Waterworks." and notices(tab) == [not_saved]
  send(tab, form_with([:castle]))
  reload_game(tab)
  expect tab.texts(css(".total")) == ["{number + 1} forms sent"]
}

test "sending the same form again warns again, and saves it once there's room" {
  set_time_limit(2m)
  tab = open_game("/?office=parish-2")
  tab.set_storage_full(true)
  for _ in 0..2 {
    send(tab, Form())
    expect notices(tab) == [not_saved]
    dismiss_warning(tab)
  }

  tab.set_storage_full(false)
  send(tab, Form())
  expect notices(tab) == []
  reload_game(tab)
  expect verdict(tab) == "No. 1: returned by Trades."
}

test "a correction that isn't saved yet gives way to the same one, bought in another tab" {
  set_time_limit(2m)
  tab = open_game("/?office=parish-2")
  send(tab, vicars_attempt())
  tab.set_storage_full(true)
  buy_correction(tab, 6)
  expect tab.texts(css(".fees")) == ["1 correction, fees of 6"] and notices(tab) == [not_saved]
  tab.set_storage_full(false)

  other = open_game("/?office=parish-2")
  expect other.texts(css(".fees")) == []
  pencil_in(other, "Waterworks", ["Pond"])
  buy_correction(other, 3)
  expect tab.texts(css(".fees")) == ["1 correction, fees of 3"]

  for label in ["Make the change", "Submit form"] { tab.click(label) }
  expect verdict(tab) == "No. 2: approved!"
  expect notices(tab) == ["Canon Bell may keep a goose. Who's next?"]
  reload_game(tab)
  expect tab.texts(css(".total, .fees, .map .pattern"))
    == ["2 forms sent", "1 correction, fees of 3", "Pond"]
}

test "moves that aren't saved yet count for nothing if another tab reads the regulations" {
  set_time_limit(2m)
  tab = open_game("/?office=parish-2")
  send(tab, Form())
  tab.set_storage_full(true)
  send(tab, vicars_form())
  expect verdict(tab) == "No. 2: approved!" and notices(tab).has(not_saved)
  tab.set_storage_full(false)

  other = open_game("/?office=parish-2")
  give_up(other)
  for shown in [tab, other] {
    expect shown.texts(css(".outcome, .permit"))
      == ["You gave up with 0 permits out of 3, after 1 form."]
  }
}

type Play = send | circle | wave | drag | buy | give_up

// Each step changes the game in a way that no other does.
fn play(tab: BrowserTab, kind: Play, step: Int) {
  match kind {
    :send => send(tab, every_form()[step])
    :circle => pencil_in(tab, "Hats", [Answer.all[step].label])
    :wave => tab.type("How far Loopholes waves", "3")
    :drag => move_up(tab, "motives", 1)
    :buy => {
      tab.click("Copy form 1")
      buy_correction(tab, 6)
    }
    :give_up => give_up(tab)
  }
}

fn game_shown(tab: BrowserTab) -> List<Text> { tab.texts(css("main")) }

// The twin always has room. In the first session, the other tab never has.
test "whatever the move, either the whole game is saved or there's one warning that it isn't" {
  set_time_limit(3m)
  session = each(0..3)
  var rng = random.new(session)
  (tab, twin) = (open_game("/?office=parish-2"), open_game("/?office=parish-2", browser: "twin"))
  for player in [tab, twin] { send(player, vicars_attempt()) }
  tab.set_storage_full(true)
  for player in [tab, twin] { player.click("Mute") }

  var kinds: List<Play> = [:send, :send, :circle, :circle, :wave, :drag, :buy]
  rng.shuffle(edit kinds)
  for step, kind in kinds + [Play.give_up] {
    is_full = session == 0 or rng.below(3) > 0
    tab.set_storage_full(is_full)
    for player in [tab, twin] { play(player, kind, step) }
    expect game_shown(tab) == game_shown(twin)
      and (stored_save(tab) == stored_save(twin)) == not is_full
    expect notices(tab) == if is_full { [not_saved] } else { [] }
    if is_full and rng.below(2) == 0 { dismiss_warning(tab) }
  }
}

test "the warning is the only one, and doesn't follow the player to another office" {
  set_time_limit(2m)
  tab = open_game("/?office=parish-4")
  tab.set_storage_full(true)
  go_to(tab, "parish-2")
  send(tab, Form())
  expect notices(tab) == [not_saved]
  ask_for_new(tab, :parish)
  wait_for_office(tab)
  expect notices(tab) == []
}
