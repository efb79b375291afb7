// How the form fits its window: its rows, its stamp, and the foot that has Submit and the clerk.
import test_tabs { BrowserTab, css, role, wait }
import ../form { Field, Form }
import ../playing {
  buy_correction, call, clerk_says, give_up, open_game, reload_game, send, verdict, win_in_four,
}
import ../samples { vicars_attempt }

with test_tabs

fn is_in_window(tab: BrowserTab, target: Str, height: Int) -> Bool {
  box = tab.bounding_box(target)
  box.y >= 0.0 and box.y + box.height <= F64(height)
}

fn scroll_page(tab: BrowserTab, distance: F64) {
  tab.scroll_by(css("html"), 0.0, distance)
  wait(1s)
}

test "no answer runs into its neighbor, on the form or on a card, at any width" {
  set_time_limit(2m)
  tab = open_game("/")
  tab.click("Notes on Hats")
  var cramped = List<Int>()
  for width in 320..1300 by 10 {
    tab.resize(width, 2000)
    expect tab.is_visible(css(".guess-sheet .choice"))
    if tab.overflows_horizontally(css("html, .choice")) { cramped.push(width) }
  }

  expect cramped == []
}

test "the whole form shows on a small laptop" {
  tab = open_game("/")
  tab.resize(1366, each(650, 680, 721))
  last_row = tab.bounding_box(role(:radio, "Music"))
  expect last_row.y + last_row.height <= tab.bounding_box(css(".counter")).y
}

test "the stamp never covers the form's title, at the counter or at the ending" {
  set_time_limit(2m)
  tab = open_game("/")
  tab.click("Submit form")
  if each(false, true) { give_up(tab) }

  var covered = List<Int>()
  for width in 320..1500 by 35 {
    tab.resize(width, 700)
    title = tab.bounding_box(css(".application h2"))
    if title.overlaps(tab.bounding_box(css(".large-stamp"))) { covered.push(width) }
  }

  expect covered == []
}

// How many rows of answers are wholly in the window, and clear of the form's foot.
fn rows_in_sight(tab: BrowserTab, height: Int) -> Int {
  limit = min(F64(height), tab.bounding_box(css(".foot")).y)
  rows = tab.bounding_boxes(css(".application .question"))
  rows.count(row => row.y >= 0.0 and row.y + row.height <= limit + 0.1)
}

// A window of at least 1280 by 720 shows the whole form. No other shows Submit without a row.
fn opens_well(tab: BrowserTab, width: Int, height: Int) -> Bool {
  if width >= 1280 and height >= 720 {
    rows_in_sight(tab, height) == 8 and is_in_window(tab, "Submit form", height)
  } else {
    rows_in_sight(tab, height) > 0 or tab.bounding_box("Submit form").y >= F64(height)
  }
}

test "Submit hides no row on opening, and the clerk's offer is in sight with it" {
  set_time_limit(3m)
  (width, height) =
    each((1280, 720), (1280, 800), (1440, 820), (1920, 950), (320, 568), (360, 640), (375, 553))
  tab = open_game("/?office=parish-2")
  tab.resize(width, height)
  reload_game(tab)
  expect opens_well(tab, width, height)
  send(tab, vicars_attempt())
  for target in ["Submit form", "Buy a correction for 6"] {
    expect is_in_window(tab, target, height)
  }
}

const small_heights = List.filled_by(20, at => 280 + at * 31)

// Each of these but the first is just over a round number, where the styles may change.
const large_heights = [720] + List.filled_by(22, at => 721 + at * 10)

// A client's plea and a winner's banner both take room from the form.
test "in any window, the form opens well, and the clerk is in sight if any of Submit is" {
  set_time_limit(4m)
  tab = open_game("/?office=parish-2")
  match each("new", "client", "won") {
    "client" => {
      call(tab, "Adm. Keel")
      tab.click("Submit form")
    }
    "won" => win_in_four(tab)
    else => {}
  }

  reload_game(tab)
  var faulty = List<(Int, Int)>()
  for width in [320, 375, 441, 920, 1259, 1280, 1920] {
    for height in if width < 1280 { small_heights } else { large_heights } {
      tab.resize(width, height)
      shows_submit = tab.bounding_box("Submit form").y < F64(height)
      hides_clerk = shows_submit and not is_in_window(tab, css(".clerk"), height)
      if hides_clerk or not opens_well(tab, width, height) { faulty.push((width, height)) }
    }
  }

  expect faulty == []
}

test "the form stays the same size, whatever the clerk has to say" {
  set_time_limit(2m)
  tab = open_game("/?office=parish-2")
  tab.resize(each(320, 441, 1366), 680)
  height = tab.bounding_box(css(".application")).height
  send(tab, Form())
  expect tab.bounding_box(css(".application")).height == height
  send(tab, vicars_attempt())
  expect tab.bounding_box(css(".application")).height == height
  buy_correction(tab, 6)
  expect tab.bounding_box(css(".application")).height == height
}

test "a double click on Make the change doesn't send the form" {
  tab = open_game("/?office=parish-2")
  tab.resize(1366, 680)
  send(tab, vicars_attempt())
  buy_correction(tab, 6)
  tab.scroll_by(css(".application"), 0.0, 500.0)
  wait(1s)
  tab.double_click("Make the change")
  expect verdict(tab) == "Not yet submitted."
}

test "the clerk's offer and correction are in sight with no more scrolling" {
  set_time_limit(2m)
  (width, height) = each((1366, 650), (320, 700))
  tab = open_game("/?office=parish-2")
  tab.resize(width, height)
  send(tab, vicars_attempt())
  expect is_in_window(tab, "Buy a correction for 6", height)
  buy_correction(tab, 6)
  expect clerk_says(tab) == "Change Pond to Bathtub, and it will be approved."
  expect is_in_window(tab, css(".clerk [role=status]"), height)
  expect is_in_window(tab, "Make the change", height)
}

test "wherever the page is scrolled to, the clerk is in sight if Submit is" {
  set_time_limit(3m)
  tab = open_game("/?office=parish-2")
  send(tab, vicars_attempt())
  for (width, height) in [(1366, 650), (1000, 650), (320, 700), (667, 280)] {
    tab.resize(width, height)
    scroll_page(tab, -5000.0)
    var shows_submit = List<Bool>()
    for _ in 0..12 {
      is_shown = is_in_window(tab, "Submit form", height)
      expect is_in_window(tab, css(".clerk"), height) or not is_shown
      shows_submit.push(is_shown)
      scroll_page(tab, 90.0)
    }

    // The lowest window opens with no row of answers, so there Submit has to be scrolled to.
    expect shows_submit[0] == (height > 280) and shows_submit.has(true)
  }
}

fn is_clear_of_foot(tab: BrowserTab, label: Str) -> Bool {
  box = tab.bounding_box(role(:radio, label))
  box.y >= 0.0 and box.y + box.height <= tab.bounding_box(css(".foot")).y
}

test "the clerk hides no answer from the keyboard or the pointer" {
  set_time_limit(3m)
  (width, height) = each((1366, 650), (1366, 560), (1000, 650), (320, 700))
  tab = open_game("/?office=parish-2")
  tab.resize(width, height)
  send(tab, vicars_attempt())
  buy_correction(tab, 6)
  scroll_page(tab, -5000.0)
  tab.focus("Vicar")
  for answer in vicars_attempt().answers {
    expect tab.is_focused(answer.label) and is_clear_of_foot(tab, answer.label)
    tab.press("tab")
  }

  scroll_page(tab, -5000.0)
  for field in Field.all {
    label = field.answers()[2].label
    if not is_clear_of_foot(tab, label) { scroll_page(tab, 120.0) }
    expect is_clear_of_foot(tab, label)
    tab.click(label)
    expect tab.is_checked(label)
  }
}
