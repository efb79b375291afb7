import random
import test_tabs { BrowserTab, css }
import ./casefile { Casefile }
import ./form { Answer, Form }
import ./playing { ask_for_new, call, go_to, open_game, reload_game, throw_out, wait_for_office }
import ./samples { form_with, sample_office }
import ./stored { store_save }

with test_tabs

const names = ["Yourself", "Canon Bell", "Miss Leaven", "Adm. Keel"]

fn play_at_random(tab: BrowserTab, seed: Int) {
  var rng = random.new(seed)
  tab.click("Submit form")
  for _ in 0..24 {
    match rng.below(10) {
      0 => tab.click("Submit form")
      1 => tab.click("Copy form 1")
      2..=4 => call(tab, names[rng.below(names.size)])
      else => {
        label = Answer.all[rng.below(Answer.all.size)].label
        if tab.is_enabled(label) { tab.click(label) }
      }
    }
  }
}

fn ticked(tab: BrowserTab) -> List<Answer> {
  labels = tab.texts(css(".application .choice:has(:checked)"))
  Answer.all.filter(answer => labels.has(answer.label))
}

fn called(tab: BrowserTab) -> Text {
  tab.texts(css(".applicants [aria-selected=true] strong")).join("")
}

// Who is at the counter, and then what each applicant's form says.
fn all_forms(tab: BrowserTab) -> (Text, List<List<Answer>>) {
  at_counter = called(tab)
  forms = names.map(name => {
    call(tab, name)
    ticked(tab)
  })

  (at_counter, forms)
}

test "a form that's half filled in outlasts a reload" {
  tab = open_game("/")
  call(tab, "Canon Bell")
  tab.click("Cake")
  reload_game(tab)
  expect tab.is_checked("Cake") and tab.count(css(".padlock")) == 3
}

// The forms are read in a twin that stays put, since reading them might itself save them.
test "however a player leaves, they come back to the forms that they left" {
  set_time_limit(3m)
  seed = each(0..6)
  (tab, twin) = (open_game("/"), open_game("/", browser: "twin"))
  for player in [tab, twin] { play_at_random(player, seed) }

  var back = tab
  match seed % 3 {
    0 => reload_game(tab)
    1 => {
      ask_for_new(tab, :town)
      wait_for_office(tab)
      expect ticked(tab) == Form().answers
      tab.click("Music")
      tab.back()
      wait_for_office(tab)
    }
    else => {
      tab.close()
      back = open_game("/")
    }
  }

  expect all_forms(back) == all_forms(twin)
}

test "each of two tabs keeps its own form through a reload" {
  (first, second) = (open_game("/"), open_game("/"))
  first.click("Cake")
  second.click("Vicar")
  for tab in [first, second] { reload_game(tab) }
  expect ticked(first) == Form().amended([:cake]).answers
  expect ticked(second) == Form().amended([:vicar]).answers
}

fn leave_and_go_back(tab: BrowserTab) {
  go_to(tab, "town-12")
  tab.back()
  wait_for_office(tab)
}

test "a tab keeps the form and applicant that it started with, though it never changed them" {
  set_time_limit(2m)
  first = open_game("/?office=parish-2")
  for label in ["Vicar", "Cake"] { first.click(label) }
  second = open_game("/?office=parish-2")
  started_with = Form().amended([:vicar, :cake]).answers
  expect ticked(second) == started_with

  first.click("Admiral")
  reload_game(second)
  expect ticked(second) == started_with
  expect ticked(open_game("/?office=parish-2")) == Form().amended([:admiral, :cake]).answers

  call(first, "Miss Leaven")
  leave_and_go_back(second)
  expect called(second) == "Yourself" and ticked(second) == started_with
}

test "a tab keeps the untouched form that it started with" {
  set_time_limit(2m)
  (first, second) = (open_game("/?office=parish-2"), open_game("/?office=parish-2"))
  first.click("Vicar")
  reload_game(second)
  expect ticked(second) == Form().answers
  expect ticked(open_game("/?office=parish-2")) == Form().amended([:vicar]).answers
  leave_and_go_back(second)
  expect ticked(second) == Form().answers
}

// What a tab has shown: who is at its counter, and the form of each applicant who has been there.
data Seen { called: Text, forms: Map<Text, List<Answer>> = Map() }

fn Seen.note(edit self, tab: BrowserTab) {
  @called = called(tab)
  @forms[@called] = ticked(tab)
}

fn Seen.is_kept_by(self, tab: BrowserTab) -> Bool {
  called(tab) == @called and ticked(tab) == (@forms.get(@called) else ticked(tab))
}

test "whatever is done in three tabs, a form or an applicant only changes where it's pressed" {
  set_time_limit(3m)
  var rng = random.new(each(0..4))
  var tabs = List.filled_by(3, _ => open_game("/?office=parish-2"))
  var last_changed = Seen { called: "Yourself" }
  last_changed.note(tabs[0])
  var seen = List.filled(3, last_changed)
  pending = json.encode(Casefile(sample_office()))

  for _ in 0..24 {
    at = rng.below(3)
    tab = tabs[at]
    match rng.below(8) {
      0 | 1 => {
        label = Answer.all[rng.below(Answer.all.size)].label
        if tab.is_disabled(label) or tab.is_checked(label) { continue }
        tab.click(label)
        seen[at].note(tab)
        last_changed = seen[at]
      }
      2 => {
        others = names.filter(name => name != seen[at].called)
        seen[at].called = others[rng.below(others.size)]
        call(tab, seen[at].called)
        expect seen[at].is_kept_by(tab)
        seen[at].note(tab)
        last_changed = seen[at]
      }
      3 | 4 => reload_game(tab)
      5 => leave_and_go_back(tab)
      6 => {
        go_to(tab, "parish-4")
        store_save(tab, pending)
        throw_out(tab, "Parish Office No. 2")
        go_to(tab, "parish-2")
      }
      else => {
        tab.close()
        tabs[at] = open_game("/?office=parish-2")
        seen[at] = last_changed
      }
    }

    for index, open in tabs { expect seen[index].is_kept_by(open) }
  }
}

test "saved drafts that can't be read give way to the last form that was sent" {
  tab = open_game("/")
  tab.click("Cake")
  tab.click("Submit form")
  (turn, count) = each((4, 4), (3, 3))
  damaged = "\{\"called\":{turn},\"forms\":{json.encode(List.filled(count, Form()))}}"
  tab.store(:session, "drafts-parish-2", damaged)
  tab.store(:local, "drafts-parish-2", damaged)
  reload_game(tab)
  expect ticked(tab) == Form().amended([:cake]).answers
}

// This is written out, since it's what browsers hold already.
test "saved drafts go to the applicants that they were saved for" {
  set_time_limit(2m)
  tab = open_game("/?office=parish-4")
  forms = [Answer.cake, Answer.slate, Answer.music, Answer.castle].map(it => form_with([it]))
  tab.store(:local, "drafts-parish-2", "\{\"called\":2,\"forms\":{json.encode(forms)}}")
  go_to(tab, "parish-2")
  (at_counter, shown) = all_forms(tab)
  expect at_counter == "Miss Leaven"
  expect shown == [
    form_with([:cake]).answers,
    form_with([:slate, :vicar, :wagon, :crown]).answers,
    form_with([:music, :furious]).answers,
    form_with([:castle, :admiral]).answers,
  ]
}
