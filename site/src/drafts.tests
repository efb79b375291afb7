import random
import test_tabs { BrowserTab, css, open_tab }
import ./form { Answer, Form }
import ./playing { call }

with test_tabs

const names = ["Yourself", "Canon Bell", "Miss Leaven", "Adm. Keel"]

fn play_at_random(tab: BrowserTab, seed: Int) {
  var rng = random.new(seed)
  tab.click("Submit form")
  for _ in 0..24 {
    match rng.below(10) {
      0 => tab.click("Submit form")
      1 => tab.click("Copy form 1")
      2..=4 => call(tab, names[rng.below(names.size)])
      else => {
        label = Answer.all[rng.below(Answer.all.size)].label
        if tab.is_enabled(label) { tab.click(label) }
      }
    }
  }
}

fn ticked(tab: BrowserTab) -> List<Answer> {
  Answer.all.filter(answer => tab.is_checked(answer.label))
}

// Who is at the counter, and then what each applicant's form says.
fn all_forms(tab: BrowserTab) -> (Text, List<List<Answer>>) {
  called = tab.texts(css(".applicants [aria-selected=true] strong")).join("")
  forms = names.map(name => {
    call(tab, name)
    ticked(tab)
  })

  (called, forms)
}

// The forms are read in a twin that stays put, since reading them might itself save them.
test "however a player leaves, they come back to the forms that they left" {
  set_time_limit(3m)
  seed = each(0..6)
  (tab, twin) = (open_tab("/"), open_tab("/", browser: "twin"))
  for player in [tab, twin] { play_at_random(player, seed) }

  var back = tab
  match seed % 3 {
    0 => tab.reload()
    1 => {
      tab.click("Parish Office No. 2")
      tab.click("New Town Hall (obstructive)")
      expect ticked(tab) == Form().answers
      tab.click("Music")
      tab.back()
    }
    else => {
      tab.close()
      back = open_tab("/")
    }
  }

  expect all_forms(back) == all_forms(twin)
}
