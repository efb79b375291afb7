import test_tabs { BrowserTab, css }
import ../form { Answer, every_form }
import ../office { Address, Office }
import ../procedure { stamp }
import ../playing { call, fill_in, give_up, open_game, permit_holders, send, verdict }
import ../samples { form_with }

with test_tabs

test "the likeness draws whichever answer is ticked, and not its rivals" {
  tab = open_game("/")
  for answer in Answer.all {
    tab.click(answer.label)
    for rival in answer.field.answers() {
      expect tab.is_checked(rival.label) == (rival == answer)
      expect (tab.count(css(".likeness .prop-{rival.name}")) == 1) == (rival == answer)
    }
  }
}

test "a form comes back with the first objection alone, and only once it's sent" {
  tab = open_game("/")
  expect tab.count(css(".large-stamp")) == 0
  tab.click("Submit form")
  expect verdict(tab) == "No. 1: returned by Trades."
  expect tab.texts(css(".large-stamp text")) == ["RETURNED BY", "TRADES", "NO REASON GIVEN"]

  tab.click("Vicar")
  expect verdict(tab) == "Not yet submitted." and tab.count(css(".large-stamp")) == 0
  tab.click("Submit form")
  expect verdict(tab) == "No. 2: returned by Waterworks."
  send(tab, form_with([:vicar, :bucket]))
  expect verdict(tab) == "No. 3: approved!"
  expect permit_holders(tab) == ["Yourself"]
}

fn large_stamp(tab: BrowserTab) -> Text { tab.texts(css(".large-stamp text"))[1] }

test "the large stamp changes with the form on the counter" {
  tab = open_game("/?office=parish-2")
  send(tab, form_with([:vicar]))
  expect large_stamp(tab) == "WATERWORKS"
  send(tab, form_with([:vicar, :bucket, :cake]))
  expect large_stamp(tab) == "HATS"
  tab.click("Copy form 1")
  expect large_stamp(tab) == "WATERWORKS"
}

test "the large stamp is the form's own, for every stamp, at the counter and at the ending" {
  set_time_limit(3m)
  desks = Office.at(Address { level: :ministry, number: 4 }).desks
  forms = Map.of(every_form(), form => (stamp(desks, form).title().upper_ascii(), form))
  expect forms.size == 9

  tab = open_game("/?office=ministry-4")
  is_ending = each(false, true)
  if is_ending { give_up(tab) }

  for title, form in forms {
    if is_ending { fill_in(tab, form) } else { send(tab, form) }
    expect large_stamp(tab) == title
  }
}

test "a form that's sent again keeps its number and its stamp" {
  tab = open_game("/")
  tab.double_click("Submit form")
  send(tab, form_with([:vicar]))
  expect verdict(tab) == "No. 2: returned by Waterworks."
  send(tab, form_with([]))
  expect verdict(tab) == "No. 1: returned by Trades."
}

test "a client's particulars are fixed, and each applicant keeps their own form" {
  tab = open_game("/")
  tab.click("Cake")
  call(tab, "Canon Bell")
  expect tab.texts(css(".choice:has(.padlock)")) == ["Vicar", "Wagon", "Crown"]
  expect tab.texts(css(".plea"))
    == ["“I have a calling. The wagon is paid for. Her crown is hereditary.”"]
  expect tab.is_disabled("Castle") and tab.is_checked("Grass")

  tab.click("Bucket")
  tab.click("Submit form")
  expect permit_holders(tab) == ["Yourself", "Canon Bell"]
  call(tab, "Yourself")
  expect tab.is_checked("Cake") and tab.is_checked("Pond") and not tab.is_disabled("Castle")
}

test "the form that a client sends keeps their particulars, even if it's copied from one without them" {
  (name, fixed, sent) = each(
    ("Canon Bell", "Vicar Wagon Crown", "Vicar Wagon Slate Gloomy Crown Pond Cake Eggs"),
    ("Miss Leaven", "Baker Furious Bonnet", "Baker Castle Slate Furious Bonnet Pond Cake Eggs"),
    (
      "Adm. Keel",
      "Admiral White Bonnet Grass",
      "Admiral Castle White Gloomy Bonnet Pond Grass Eggs",
    ),
  )
  tab = open_game("/")
  send(tab, form_with([:vicar, :castle, :slate, :gloomy, :top_hat, :cake]))
  call(tab, name)
  tab.click("Copy form 1")
  expect tab.texts(css(".choice:has(.padlock)")).join(" ") == fixed
  expect tab.count(css(".choice:has(:disabled)")) == 3 * fixed.words().list().size

  tab.click("Submit form")
  row = `tr:has([aria-label="Copy form 2"])`
  labels = List.filled_by(8, column => {
    tab.attribute(css("{row} > :nth-child({column + 2}) .answer"), "aria-label") else ""
  })

  expect labels.join(" ") == sent
}

test "Enter on an answer submits the form" {
  tab = open_game("/")
  tab.click("Vicar")
  tab.press("enter")
  expect verdict(tab) == "No. 1: returned by Waterworks."
}
