import json
import test_tabs { becomes_true, css, wait }
import ./casefile { Casefile }
import ./form { every_form }
import ./playing {
  ask_for_new, call, give_up, go_to, notices, open_game, pencil_in, reload_game, verdict,
  wait_for_office, win_in_four,
}
import ./samples { sample_office }
import ./stored { store_save }

with test_tabs

test "README.md's first permit is won as it says" {
  tab = open_game("/?office=parish-2")
  tab.click("Submit form")
  expect verdict(tab) == "No. 1: returned by Trades."
  call(tab, "Canon Bell")
  tab.click("Submit form")
  expect verdict(tab) == "No. 2: returned by Waterworks."
  for label in ["Bucket", "Submit form"] { tab.click(label) }
  expect verdict(tab) == "No. 3: approved!"
  expect notices(tab) == ["Canon Bell may keep a goose. Who's next?"]
}

test "each office keeps its own game, and the page reopens at the last one" {
  tab = open_game("/")
  expect tab.address() == "/?office=parish-2"
  tab.click("Submit form")
  ask_for_new(tab, :town)
  wait_for_office(tab)
  expect tab.address().starts_with("/?office=town-")
  expect verdict(tab) == "Not yet submitted." and tab.count(css(".desk")) >= 8
  expect open_game("/").address() == tab.address()

  tab.back()
  wait_for_office(tab)
  expect verdict(tab) == "No. 1: returned by Trades."
}

test "a copied link gives a friend the same clients, and none of the progress" {
  tab = open_game("/?office=ministry-4")
  tab.click("Submit form")
  tab.click("Ministry No. 4")
  tab.click("Copy a link to this office")
  link = tab.copied() else ""
  expect link.starts_with("http") and link.ends_with("/?office=ministry-4")

  friend = open_game("/?office=ministry-4", browser: "friend")
  expect friend.texts(css(".who")) == tab.texts(css(".who"))
  expect verdict(friend) == "Not yet submitted."
}

// office.tests pins this office down in native code, and the page generates it in JavaScript.
test "a link gives the office that was published" {
  tab = open_game("/?office=town-12")
  expect tab.texts(css(".who strong"))[1..] == ["Mrs Eccles", "Adm. Spume", "Dean Lent"]
  expect tab.texts(css(".who small"))[1..]
    == ["Baker, Slate, Cake", "Admiral, Placid, Apples", "Vicar, Gloomy, Pond, Apples"]

  give_up(tab)
  expect tab.texts(css(".nameplate")).join(" ")
    == "Waterworks Conduct Loopholes Hats Motives Rations Feathers Precedents Trades Permits"
  expect tab.texts(css(".truth")) == [
    "objects to Vicar or Admiral with Bathtub",
    "objects to Wagon or Castle with Gloomy or Furious",
    "waves past the next 2 desks for Gloomy with Music",
    "objects to Crown",
    "objects to White or Slate with Eggs or Sentry",
    "objects to Gloomy or Furious with Grass or Cake",
    "objects to Baker or Vicar with Brown",
    "waves past the next desk for Wagon with Bucket",
    "objects to Vicar or Admiral with Bonnet or Top hat",
  ]
}

test "a link to no office says so, and opens another" {
  tab = open_game("/?office=palace-7")
  expect tab.is_visible("There is no such office. You have been referred to Parish Office No. 2.")
  expect tab.is_visible("Submit form")
}

test "a link to no office leads to the last one, with its game" {
  set_time_limit(2m)
  tab = open_game("/?office=town-12")
  tab.click("Submit form")
  go_to(tab, "town-1000")
  expect tab.is_visible("There is no such office. You have been referred to Town Hall No. 12.")
  expect tab.address() == "/?office=town-12" and tab.texts(css(".total")) == ["1 form sent"]
}

test "going back while asked about giving up closes neither office" {
  set_time_limit(2m)
  tab = open_game("/")
  ask_for_new(tab, :parish)
  wait_for_office(tab)
  tab.click("Give up")
  tab.back()
  wait_for_office(tab)
  expect not tab.is_visible("Show me") and tab.is_visible("Submit form")
  tab.forward()
  wait_for_office(tab)
  expect tab.is_visible("Submit form")
}

test "a finished game leads on to a new one" {
  tab = open_game("/")
  give_up(tab)
  tab.click("Ministry")
  wait_for_office(tab)
  expect tab.address().starts_with("/?office=ministry-") and tab.is_visible("Submit form")
}

test "a new office isn't one whose game is over" {
  set_time_limit(2m)
  tab = open_game("/")
  finished = `{"sent":[],"map":[],"is_closed":true}`
  for number in 1..=999 {
    if number == 421 { continue }
    kind: stored.Kind = if number % 2 == 0 { :current } else { :legacy }
    store_save(tab, finished, code: "parish-{number}", kind: kind, is_heard: false)
  }

  reload_game(tab)
  if each(true, false) {
    tab.click("Parish Office")
    wait_for_office(tab)
  } else {
    ask_for_new(tab, :parish)
    wait_for_office(tab)
  }

  expect tab.address() == "/?office=parish-421" and tab.is_visible("Submit form")
}

test "the notes can be read again" {
  tab = open_game("/")
  tab.click("Submit form")
  tab.click("How to play")
  expect tab.is_visible("Notes for Applicants")
  expect tab.has_text(css("dialog li:last-child"), "buy a correction")
  fees = "score: 6 forms at a Parish Office, 8 at a Town Hall and 12 at a Ministry. It's halved"
  expect tab.has_text(css("dialog li:last-child"), fees)
  tab.click("Understood")
  expect not tab.is_visible("Notes for Applicants")
}

test "the sound stays off once it's muted" {
  tab = open_game("/")
  tab.click("Mute")
  reload_game(tab)
  expect tab.is_visible("Unmute")
}

test "a long game fits a phone, and its ledger scrolls back to the first form" {
  set_time_limit(2m)
  var file = Casefile(sample_office())
  forms = every_form()
  for at in 0..300 { file.submit(forms[at * 20]) }

  tab = open_game("/")
  tab.resize(360, 740)
  store_save(tab, json.encode(file))
  pencil_in(tab, "Conduct", ["Cottage", "Wagon", "Gloomy", "Furious"])
  expect tab.texts(css(".total")) == ["300 forms sent"] and tab.is_visible("Copy form 300")
  for part in ["html", ".application", ".entries", ".map"] {
    expect not tab.overflows_horizontally(css(part))
  }

  tab.scroll_by(css(".entries"), 0.0, 50_000.0)
  expect becomes_true(2s, () => tab.is_visible("Copy form 1"))
}

test "each dialog opens with its heading in sight, however small the window" {
  set_time_limit(3m)
  (width, height) = each((320, 568), (740, 320))
  tab = open_game("/")
  tab.resize(width, height)
  match each("help", "give up", "win") {
    "help" => tab.click("How to play")
    "give up" => tab.click("Give up")
    else => win_in_four(tab)
  }

  wait(1s)
  heading = tab.bounding_box(css("dialog h2"))
  expect heading.y >= tab.bounding_box(css("dialog")).y
    and heading.y + heading.height <= F64(height)
}

test "pressing things at random breaks nothing" {
  set_time_limit(3m)
  open_game("/").run_random_steps(80)
}
