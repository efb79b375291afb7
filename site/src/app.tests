import test_tabs { css, open_tab }
import ./playing { verdict }

with test_tabs

test "each office keeps its own game, and the page reopens at the last one" {
  tab = open_tab("/")
  expect tab.address() == "/?office=parish-2"
  tab.click("Submit form")
  tab.click("Parish Office No. 2")
  tab.click("New Town Hall (obstructive)")
  expect tab.address().starts_with("/?office=town-")
  expect verdict(tab) == "Not yet submitted." and tab.count(css(".desk")) >= 8
  expect open_tab("/").address() == tab.address()

  tab.back()
  expect verdict(tab) == "No. 1: returned by Trades."
}

test "a copied link gives a friend the same clients, and none of the progress" {
  tab = open_tab("/?office=ministry-4")
  tab.click("Submit form")
  tab.click("Ministry No. 4")
  tab.click("Copy a link to this office")
  link = tab.copied() else ""
  expect link.starts_with("http") and link.ends_with("/?office=ministry-4")

  friend = open_tab("/?office=ministry-4", browser: "friend")
  expect friend.texts(css(".who")) == tab.texts(css(".who"))
  expect verdict(friend) == "Not yet submitted."
}

test "a link to no office says so, and opens another" {
  tab = open_tab("/?office=palace-7")
  expect tab.is_visible("There is no such office. You have been referred to Parish Office No. 2.")
  expect tab.is_visible("Submit form")
}

test "going back while asked about giving up closes neither office" {
  tab = open_tab("/")
  tab.click("Parish Office No. 2")
  tab.click("New Parish Office (tiresome)")
  tab.click("Give up")
  tab.back()
  expect not tab.is_visible("Show me") and tab.is_visible("Submit form")
  tab.forward()
  expect tab.is_visible("Submit form")
}

test "a finished game leads on to a new one" {
  tab = open_tab("/")
  tab.click("Give up")
  tab.click("Show me")
  tab.click("Ministry")
  expect tab.address().starts_with("/?office=ministry-") and tab.is_visible("Submit form")
}

test "the notes can be read again" {
  tab = open_tab("/")
  tab.click("Submit form")
  tab.click("How to play")
  expect tab.is_visible("Notes for Applicants")
  tab.click("Understood")
  expect not tab.is_visible("Notes for Applicants")
}

test "the sound stays off once it's muted" {
  tab = open_tab("/")
  tab.click("Mute")
  tab.reload()
  expect tab.is_visible("Unmute")
}
