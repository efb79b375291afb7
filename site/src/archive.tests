import test_tabs { BrowserTab, css, wait }
import ./form { Form }
import ./playing { open_game, pencil_in, reload_game, send, verdict }
import ./samples { form_with }

with test_tabs

const not_saved = "Your latest moves aren't saved, because the browser wouldn't store them. Reloading or leaving this office will lose them."

// Every warning on the page, whether it's the game's or one of Stet's own.
fn warnings(tab: BrowserTab) -> List<Text> {
  shown = tab.texts(css(".toast:is([data-kind=warning], [data-kind=error]), [role=alert]"))
  shown.filter(text => not text.is_empty()).map(text => Text(text.cut_text(" Noted").0))
}

fn dismiss(tab: BrowserTab) {
  tab.click("Dismiss")
  expect warnings(tab) == []
}

test "each move that isn't saved brings a warning, and the next that's saved saves them all" {
  set_time_limit(2m)
  tab = open_game("/?office=parish-2")
  send(tab, Form())
  tab.set_storage_full(true)
  send(tab, form_with([:vicar]))
  expect verdict(tab) == "No. 2: returned by Waterworks." and warnings(tab).size == 1
  dismiss(tab)
  send(tab, form_with([:admiral]))
  expect warnings(tab) == [not_saved]
  dismiss(tab)
  pencil_in(tab, "Hats", ["Crown"])
  wait(1m)
  expect warnings(tab) == [not_saved]

  tab.set_storage_full(false)
  send(tab, form_with([:castle]))
  expect warnings(tab) == []
  reload_game(tab)
  expect tab.texts(css(".total, .map .pattern")) == ["4 forms sent", "Crown"]
}

test "a form that isn't saved yet outlasts another tab's move, or its throwing the game out" {
  set_time_limit(2m)
  tab = open_game("/?office=parish-2")
  send(tab, Form())
  tab.set_storage_full(true)
  send(tab, form_with([:vicar]))
  tab.set_storage_full(false)

  is_thrown_out = each(true, false)
  if is_thrown_out {
    playing.throw_out(open_game("/?office=parish-4"), "Parish Office No. 2")
  } else {
    send(open_game("/?office=parish-2"), form_with([:admiral]))
  }

  number = if is_thrown_out { 2 } else { 3 }
  expect verdict(tab) == "No. {number}: returned by Waterworks." and warnings(tab) == [not_saved]
  send(tab, form_with([:castle]))
  reload_game(tab)
  expect tab.texts(css(".total")) == ["{number + 1} forms sent"]
}
