import test_tabs { BrowserTab, css, role }
import ../playing { buy_correction, call, open_game, pencil_in, send, verdict }
import ../samples { form_with, vicars_attempt, vicars_form }

with test_tabs

fn open_with_three_forms() -> BrowserTab {
  tab = open_game("/")
  send(tab, form_with([:cake]))
  send(tab, form_with([:vicar]))
  send(tab, vicars_form())
  tab
}

test "the notes give way to the ledger at the first form" {
  tab = open_game("/")
  expect tab.is_visible("Notes for Applicants")
  tab.click("Submit form")
  expect not tab.is_visible("Notes for Applicants")
  expect tab.texts(css(".total")) == ["1 form sent"]
}

test "the ledger lists each form's answers and stamp, newest first" {
  tab = open_with_three_forms()
  expect tab.texts(css(".copy")) == ["3", "2", "1"]
  expect tab.texts(css(".ledger .small-stamp")) == ["Approved", "Waterworks", "Trades"]

  first_row = `tr:has([aria-label="Copy form 1"])`
  for column, label in ["Baker", "Cottage", "White", "Placid", "Bonnet", "Pond", "Cake", "Eggs"] {
    expect tab.attribute(css("{first_row} > :nth-child({column + 2}) .answer"), "aria-label")
      == label
  }

  // The form on the counter has only its plumage, temper and purpose in common with the first.
  expect tab.count(css("{first_row} .differs")) == 5
}

test "the ledger can show one desk's stamps" {
  tab = open_with_three_forms()
  tab.click("Filter by Stamp")
  tab.click(role(:checkbox, "Waterworks"))
  expect tab.texts(css(".copy")) == ["2"]
}

test "copying a form brings back its answers, but can't change a client's particulars" {
  tab = open_with_three_forms()
  tab.click("Copy form 1")
  expect verdict(tab) == "No. 1: returned by Trades."
  call(tab, "Canon Bell")
  tab.click("Copy form 1")
  expect tab.is_checked("Cake") and tab.is_checked("Vicar")
  expect tab.is_visible("Copied, apart from the answers that Canon Bell won't change.")
}

test "a corrected form's row shows the change, and the heading counts corrections and fees" {
  set_time_limit(2m)
  tab = open_game("/")
  send(tab, vicars_attempt())
  expect tab.texts(css(".tally > *")) == ["1 form sent"]
  pencil_in(tab, "Waterworks", ["Pond"])
  buy_correction(tab, 3)
  expect tab.texts(css(".tally > *")) == ["1 form sent", "1 correction, fees of 3"]

  for form in [form_with([:cake]), form_with([:admiral])] { send(tab, form) }
  buy_correction(tab, 6)
  expect tab.texts(css(".tally > *")) == ["3 forms sent", "2 corrections, fees of 9"]
  rows = ["1", "2", "3"].map(number => "tr:has([aria-label='Copy form {number}'])")
  expect rows.map(row => tab.texts(css("{row} .correction")).join(""))
    == ["Pond to Bathtub", "", "Cottage to Castle, and 2 more"]
  expect tab.attribute(css("{rows[0]} .corrected"), "aria-label") == "Pond"
  expect tab.count(css(".corrected")) == 2
}

test "a correction can be read on the form and in the ledger, however narrow the window" {
  set_time_limit(2m)
  tab = open_game("/?office=ministry-99")
  tab.resize(320, 640)
  send(tab, form_with([:vicar, :top_hat, :bathtub]))
  pencil_in(tab, "Trades", ["Vicar"])
  for is_bought in [false, true] {
    if is_bought { buy_correction(tab, 12) }
    for width in [320, 375, 480, 921, 1260] {
      tab.resize(width, 640)
      for part in ["html", ".clerk", ".ledger > header", ".entries"] {
        expect not tab.overflows_horizontally(css(part))
      }

      if is_bought { expect not tab.overflows_horizontally(css(".correction")) }
    }
  }

  expect tab.texts(css(".clerk p, .correction"))
    == ["Change White to Brown, and 2 other answers.", "White to Brown, and 2 more"]
}
