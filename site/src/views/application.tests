import test_tabs { BrowserTab, css }
import ../form { Answer, every_form }
import ../office { Address, Office }
import ../procedure { stamp }
import ../playing {
  call, fill_in, give_up, is_in_window, open_game, permit_holders, reload_game, send, verdict,
  win_in_four,
}
import ../samples { form_with, vicars_attempt, vicars_form }
import ../stored { store_save }

with test_tabs

test "the likeness draws whichever answer is ticked, and not its rivals" {
  tab = open_game("/")
  for answer in Answer.all {
    tab.click(answer.label)
    for rival in answer.field.answers() {
      expect tab.is_checked(rival.label) == (rival == answer)
      expect (tab.count(css(".likeness .prop-{rival.name}")) == 1) == (rival == answer)
    }
  }
}

test "a form comes back with the first objection alone, and only once it's sent" {
  tab = open_game("/")
  expect tab.count(css(".large-stamp")) == 0
  tab.click("Submit form")
  expect verdict(tab) == "No. 1: returned by Trades."
  expect tab.texts(css(".large-stamp text")) == ["RETURNED BY", "TRADES", "NO REASON GIVEN"]

  tab.click("Vicar")
  expect verdict(tab) == "Not yet submitted." and tab.count(css(".large-stamp")) == 0
  tab.click("Submit form")
  expect verdict(tab) == "No. 2: returned by Waterworks."
  send(tab, form_with([:vicar, :bucket]))
  expect verdict(tab) == "No. 3: approved!"
  expect permit_holders(tab) == ["Yourself"]
}

fn large_stamp(tab: BrowserTab) -> Text { tab.texts(css(".large-stamp text"))[1] }

test "the large stamp changes with the form on the counter" {
  tab = open_game("/?office=parish-2")
  send(tab, form_with([:vicar]))
  expect large_stamp(tab) == "WATERWORKS"
  send(tab, form_with([:vicar, :bucket, :cake]))
  expect large_stamp(tab) == "HATS"
  tab.click("Copy form 1")
  expect large_stamp(tab) == "WATERWORKS"
}

test "the large stamp is the form's own, for every stamp, at the counter and at the ending" {
  set_time_limit(3m)
  desks = Office.at(Address { level: :ministry, number: 4 }).desks
  forms = Map.of(every_form(), form => (stamp(desks, form).title().upper_ascii(), form))
  expect forms.size == 9

  tab = open_game("/?office=ministry-4")
  is_ending = each(false, true)
  if is_ending { give_up(tab) }

  for title, form in forms {
    if is_ending { fill_in(tab, form) } else { send(tab, form) }
    expect large_stamp(tab) == title
  }
}

test "a form that's sent again keeps its number and its stamp" {
  tab = open_game("/")
  tab.double_click("Submit form")
  send(tab, form_with([:vicar]))
  expect verdict(tab) == "No. 2: returned by Waterworks."
  send(tab, form_with([]))
  expect verdict(tab) == "No. 1: returned by Trades."
}

test "a client's particulars are fixed, and each applicant keeps their own form" {
  tab = open_game("/")
  tab.click("Cake")
  call(tab, "Canon Bell")
  expect tab.texts(css(".choice:has(.padlock)")) == ["Vicar", "Wagon", "Crown"]
  expect tab.texts(css(".plea"))
    == ["“I have a calling. The wagon is paid for. Her crown is hereditary.”"]
  expect tab.is_disabled("Castle") and tab.is_checked("Grass")

  tab.click("Bucket")
  tab.click("Submit form")
  expect permit_holders(tab) == ["Yourself", "Canon Bell"]
  call(tab, "Yourself")
  expect tab.is_checked("Cake") and tab.is_checked("Pond") and not tab.is_disabled("Castle")
}

test "the form that a client sends keeps their particulars, even if it's copied from one without them" {
  (name, fixed, sent) = each(
    ("Canon Bell", "Vicar Wagon Crown", "Vicar Wagon Slate Gloomy Crown Pond Cake Eggs"),
    ("Miss Leaven", "Baker Furious Bonnet", "Baker Castle Slate Furious Bonnet Pond Cake Eggs"),
    (
      "Adm. Keel",
      "Admiral White Bonnet Grass",
      "Admiral Castle White Gloomy Bonnet Pond Grass Eggs",
    ),
  )
  tab = open_game("/")
  send(tab, form_with([:vicar, :castle, :slate, :gloomy, :top_hat, :cake]))
  call(tab, name)
  tab.click("Copy form 1")
  expect tab.texts(css(".choice:has(.padlock)")).join(" ") == fixed
  expect tab.count(css(".choice:has(:disabled)")) == 3 * fixed.words().list().size

  tab.click("Submit form")
  row = `tr:has([aria-label="Copy form 2"])`
  labels = List.filled_by(8, column => {
    tab.attribute(css("{row} > :nth-child({column + 2}) .answer"), "aria-label") else ""
  })

  expect labels.join(" ") == sent
}

test "forms and permits outlast a reload" {
  tab = open_game("/")
  tab.click("Submit form")
  send(tab, vicars_form())
  reload_game(tab)
  expect verdict(tab) == "No. 2: approved!" and tab.count(css(".granted")) == 2
}

test "a form that's half filled in outlasts a reload" {
  tab = open_game("/")
  call(tab, "Canon Bell")
  tab.click("Cake")
  reload_game(tab)
  expect tab.is_checked("Cake") and tab.count(css(".padlock")) == 3
}

test "two tabs add to one file, and neither loses the other's forms" {
  (first, second) = (open_game("/"), open_game("/"))
  second.click("Vicar")
  first.click("Submit form")
  second.click("Submit form")
  send(first, vicars_form())
  expect verdict(second) == "No. 2: returned by Waterworks."
  expect verdict(first) == "No. 3: approved!"
}

test "a saved game that can't be read is started afresh" {
  tab = open_game("/")
  store_save(tab, `{"sent":[{"answers":["cake"]}]}`)
  reload_game(tab)
  tab.click("Submit form")
  expect verdict(tab) == "No. 1: returned by Trades."
}

test "Enter on an answer submits the form" {
  tab = open_game("/")
  tab.click("Vicar")
  tab.press("enter")
  expect verdict(tab) == "No. 1: returned by Waterworks."
}

test "the stamp never covers the form's title, at the counter or at the ending" {
  set_time_limit(2m)
  tab = open_game("/")
  tab.click("Submit form")
  if each(false, true) { give_up(tab) }

  var covered = List<Int>()
  for width in 320..1500 by 35 {
    tab.resize(width, 700)
    title = tab.bounding_box(css(".application h2"))
    if title.overlaps(tab.bounding_box(css(".large-stamp"))) { covered.push(width) }
  }

  expect covered == []
}

// How many rows of answers are wholly in the window, and clear of the form's foot.
fn rows_in_sight(tab: BrowserTab, height: Int) -> Int {
  limit = min(F64(height), tab.bounding_box(css(".foot")).y)
  rows = tab.bounding_boxes(css(".application .question"))
  rows.count(row => row.y >= 0.0 and row.y + row.height <= limit + 0.1)
}

// A window of at least 1280 by 720 shows the whole form. No other shows Submit without a row.
fn opens_well(tab: BrowserTab, width: Int, height: Int) -> Bool {
  if width >= 1280 and height >= 720 {
    rows_in_sight(tab, height) == 8 and is_in_window(tab, "Submit form", height)
  } else {
    rows_in_sight(tab, height) > 0 or tab.bounding_box("Submit form").y >= F64(height)
  }
}

test "Submit hides no row on opening, and the clerk's offer is in sight with it" {
  set_time_limit(3m)
  (width, height) =
    each((1280, 720), (1280, 800), (1440, 820), (1920, 950), (320, 568), (360, 640), (375, 553))
  tab = open_game("/?office=parish-2")
  tab.resize(width, height)
  reload_game(tab)
  expect opens_well(tab, width, height)
  send(tab, vicars_attempt())
  for target in ["Submit form", "Buy a correction for 6"] {
    expect is_in_window(tab, target, height)
  }
}

const small_heights = List.filled_by(20, at => 280 + at * 31)

// Each of these but the first is just over a round number, where the styles may change.
const large_heights = [720] + List.filled_by(22, at => 721 + at * 10)

// A client's plea and a winner's banner both take room from the form.
test "in any window, the form opens well, and the clerk is in sight if any of Submit is" {
  set_time_limit(4m)
  tab = open_game("/?office=parish-2")
  match each("new", "client", "won") {
    "client" => {
      call(tab, "Adm. Keel")
      tab.click("Submit form")
    }
    "won" => win_in_four(tab)
    else => {}
  }

  reload_game(tab)
  var faulty = List<(Int, Int)>()
  for width in [320, 375, 441, 920, 1259, 1280, 1920] {
    for height in if width < 1280 { small_heights } else { large_heights } {
      tab.resize(width, height)
      shows_submit = tab.bounding_box("Submit form").y < F64(height)
      hides_clerk = shows_submit and not is_in_window(tab, css(".clerk"), height)
      if hides_clerk or not opens_well(tab, width, height) { faulty.push((width, height)) }
    }
  }

  expect faulty == []
}
