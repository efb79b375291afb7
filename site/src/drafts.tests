import random
import test_tabs { BrowserTab, css }
import ./form { Answer, Form }
import ./playing { call, open_game, reload_game, wait_for_office }

with test_tabs

const names = ["Yourself", "Canon Bell", "Miss Leaven", "Adm. Keel"]

fn play_at_random(tab: BrowserTab, seed: Int) {
  var rng = random.new(seed)
  tab.click("Submit form")
  for _ in 0..24 {
    match rng.below(10) {
      0 => tab.click("Submit form")
      1 => tab.click("Copy form 1")
      2..=4 => call(tab, names[rng.below(names.size)])
      else => {
        label = Answer.all[rng.below(Answer.all.size)].label
        if tab.is_enabled(label) { tab.click(label) }
      }
    }
  }
}

fn ticked(tab: BrowserTab) -> List<Answer> {
  labels = tab.texts(css(".application .choice:has(:checked)"))
  Answer.all.filter(answer => labels.has(answer.label))
}

// Who is at the counter, and then what each applicant's form says.
fn all_forms(tab: BrowserTab) -> (Text, List<List<Answer>>) {
  called = tab.texts(css(".applicants [aria-selected=true] strong")).join("")
  forms = names.map(name => {
    call(tab, name)
    ticked(tab)
  })

  (called, forms)
}

// The forms are read in a twin that stays put, since reading them might itself save them.
test "however a player leaves, they come back to the forms that they left" {
  set_time_limit(3m)
  seed = each(0..6)
  (tab, twin) = (open_game("/"), open_game("/", browser: "twin"))
  for player in [tab, twin] { play_at_random(player, seed) }

  var back = tab
  match seed % 3 {
    0 => reload_game(tab)
    1 => {
      tab.click("Parish Office No. 2")
      tab.click("New Town Hall (obstructive)")
      wait_for_office(tab)
      expect ticked(tab) == Form().answers
      tab.click("Music")
      tab.back()
      wait_for_office(tab)
    }
    else => {
      tab.close()
      back = open_game("/")
    }
  }

  expect all_forms(back) == all_forms(twin)
}

test "each of two tabs keeps its own form through a reload" {
  (first, second) = (open_game("/"), open_game("/"))
  first.click("Cake")
  second.click("Vicar")
  for tab in [first, second] { reload_game(tab) }
  expect ticked(first) == Form().amended([:cake]).answers
  expect ticked(second) == Form().amended([:vicar]).answers
}

test "saved drafts that can't be read give way to the last form that was sent" {
  tab = open_game("/")
  tab.click("Cake")
  tab.click("Submit form")
  (called, count) = each((4, 4), (3, 3))
  damaged = "\{\"called\":{called},\"forms\":{json.encode(List.filled(count, Form()))}}"
  tab.store(:session, "drafts-parish-2", damaged)
  tab.store(:local, "drafts-parish-2", damaged)
  reload_game(tab)
  expect ticked(tab) == Form().amended([:cake]).answers
}
