import test_tabs { BrowserTab, css, role }
import ../playing { call, open_game, send, verdict }
import ../samples { form_with, vicars_form }

with test_tabs

fn open_with_three_forms() -> BrowserTab {
  tab = open_game("/")
  send(tab, form_with([:cake]))
  send(tab, form_with([:vicar]))
  send(tab, vicars_form())
  tab
}

test "the notes give way to the ledger at the first form" {
  tab = open_game("/")
  expect tab.is_visible("Notes for Applicants")
  tab.click("Submit form")
  expect not tab.is_visible("Notes for Applicants")
  expect tab.texts(css(".total")) == ["1 form sent"]
}

test "the ledger lists each form's answers and stamp, newest first" {
  tab = open_with_three_forms()
  expect tab.texts(css(".copy")) == ["3", "2", "1"]
  expect tab.texts(css(".ledger .small-stamp")) == ["Approved", "Waterworks", "Trades"]

  first_row = `tr:has([aria-label="Copy form 1"])`
  for column, label in ["Baker", "Cottage", "White", "Placid", "Bonnet", "Pond", "Cake", "Eggs"] {
    expect tab.attribute(css("{first_row} > :nth-child({column + 2}) .answer"), "aria-label")
      == label
  }

  // The form on the counter has only its plumage, temper and purpose in common with the first.
  expect tab.count(css("{first_row} .differs")) == 5
}

test "the ledger can show one desk's stamps" {
  tab = open_with_three_forms()
  tab.click("Filter by Stamp")
  tab.click(role(:checkbox, "Waterworks"))
  expect tab.texts(css(".copy")) == ["2"]
}

test "copying a form brings back its answers, but can't change a client's particulars" {
  tab = open_with_three_forms()
  tab.click("Copy form 1")
  expect verdict(tab) == "No. 1: returned by Trades."
  call(tab, "Canon Bell")
  tab.click("Copy form 1")
  expect tab.is_checked("Cake") and tab.is_checked("Vicar")
  expect tab.is_visible("Copied, apart from the answers that Canon Bell won't change.")
}
