import test_tabs { BrowserTab, css, role, wait }
import ../form { Form, every_form }
import ../office { Address, Office }
import ../procedure { Department, stamp }
import ../playing {
  buy_correction, call, clerk_says, fill_in, give_up, move_up, open_game, pencil_in, reload_game,
  send, verdict, win_in_four,
}
import ../samples { form_with, vicars_attempt, vicars_form }
import ../stored { store_save, stored_save }

with test_tabs

test "giving up asks first, and then shows the real desks in order" {
  tab = open_game("/")
  tab.click("Give up")
  tab.click("Keep trying")
  expect tab.count(css(".truth")) == 0

  send(tab, vicars_form())
  give_up(tab)
  expect tab.texts(css(".outcome")) == ["You gave up with 1 permit out of 3, after 1 form."]
  expect tab.texts(css(".permit strong")) == ["Canon Bell"]
  expect tab.texts(css(".comparison strong"))
    == ["1. Trades", "2. Loopholes", "3. Waterworks", "4. Hats", "5. Conduct", "6. Motives"]
  expect tab.texts(css(".truth")) == [
    "objects to Baker or Admiral with Placid or Gloomy",
    "waves past the next 2 desks for Bathtub or Bucket with Grass",
    "objects to Pond",
    "objects to Bonnet",
    "objects to Cottage or Wagon with Gloomy or Furious",
    "objects to Sentry",
  ]
}

test "once the regulations are read, any form can be tried but none can be sent, in any tab" {
  (tab, other) = (open_game("/"), open_game("/"))
  call(tab, "Canon Bell")
  give_up(tab)
  expect verdict(tab) == "This one would be returned by Waterworks."
  tab.click("Baker")
  expect verdict(tab) == "This one would be returned by Trades."
  reload_game(tab)
  expect not tab.is_visible("Submit form") and not other.is_visible("Submit form")
}

test "a tab that hasn't heard that the regulations were read can't improve the map" {
  set_time_limit(2m)
  tab = open_game("/")
  pencil_in(tab, "Loopholes", ["Grass"])
  saved = stored_save(tab) else panic("the guess was saved")
  closed = saved.replace(`"is_closed":false`, `"is_closed":true`)
  store_save(tab, closed, is_heard: false)

  match each("circle", "wave", "move") {
    "circle" => {
      tab.click("Notes on Loopholes")
      tab.click(role(:checkbox, "Bucket"))
    }
    "wave" => tab.type("How far Loopholes waves", "2")
    else => move_up(tab, "loopholes", 4)
  }

  expect tab.texts(css(".guessed"))[1] == "Desk 6, waves past the next desk for Grass"
}

// Trades returns 4/9 of all forms, which is 2,916. This map approves the rest, and is right about
// the 588 that really are approved: 7 choices of occupation, dwelling and temper, times 14 of
// headwear, bathing and diet, times 2 purposes and 3 plumages.
test "the map is marked against every possible form" {
  tab = open_game("/")
  pencil_in(tab, "Trades", ["Baker", "Admiral", "Placid", "Gloomy"])
  give_up(tab)
  expect tab.texts(css(".accuracy"))
    == ["Your map gives the right stamp for 3,504 of the 6,561 possible forms."]
  expect tab.texts(css(".guessed"))[..2]
    == ["Desk 1, objects to Baker or Admiral with Placid or Gloomy", "no guess"]
}

test "a map that's right about every form is praised, even if none was sent" {
  set_time_limit(2m)
  tab = open_game("/?office=parish-2")
  pencil_in(tab, "Trades", ["Baker", "Admiral", "Placid", "Gloomy"])
  pencil_in(tab, "Loopholes", ["Bathtub", "Bucket", "Grass"])
  tab.type("How far Loopholes waves", "2")
  pencil_in(tab, "Waterworks", ["Pond"])
  pencil_in(tab, "Hats", ["Bonnet"])
  pencil_in(tab, "Conduct", ["Cottage", "Wagon", "Gloomy", "Furious"])
  pencil_in(tab, "Motives", ["Sentry"])
  move_up(tab, "loopholes", 4)
  move_up(tab, "waterworks", 2)
  move_up(tab, "hats", 1)
  give_up(tab)
  expect tab.texts(css(".outcome, .accuracy")) == [
    "You gave up with 0 permits out of 3, after 0 forms.",
    "Your map gives the right stamp for all 6,561 possible forms. You now understand this office better than anyone who works in it.",
  ]
}

test "a winner can send more forms for free, and then read the regulations" {
  set_time_limit(2m)
  tab = open_game("/")
  win_in_four(tab)
  tab.press("escape")
  send(tab, form_with([:music]))
  tab.click("Read the regulations")
  expect tab.texts(css(".outcome")) == ["Three permits in 4 forms."]
  expect tab.count(css(".permit")) == 3 and tab.count(css(".remedy")) == 0
}

// Seven doors are 137 apart, from 104 to 926, and the goose stands 66 short of one.
test "the corridor shows the route of the form on the counter" {
  tab = open_game("/")
  give_up(tab)
  expect tab.texts(css(".nameplate"))
    == ["Trades", "Loopholes", "Waterworks", "Hats", "Conduct", "Motives", "Permits"]
  expect tab.attribute(css(".arc"), "d") == "M0 60C0 4 411 4 411 56"

  tab.click("Vicar")
  tab.click("Bucket")
  wait(3s)
  expect tab.texts(css(".fate")) == ["passes", "waves", "skipped", "skipped", "passes", "passes"]
  expect tab.count(css(".flyover.taken")) == 1
  expect tab.attribute(css(".walker"), "style") == "translate: 860px 106px;"

  tab.click("Cake")
  wait(3s)
  expect tab.texts(css(".fate")) == ["passes", "passes", "passes", "objects"]
  expect tab.count(css(".flyover.taken")) == 0
  expect tab.attribute(css(".walker"), "style") == "translate: 449px 106px;"
}

fn is_in_corridor_view(tab: BrowserTab, part: Str) -> Bool {
  (frame, box) = (tab.bounding_box(css(".regulations figure")), tab.bounding_box(part))
  frame.x <= box.x and box.x + box.width <= frame.x + frame.width
}

fn shows_goose_at(tab: BrowserTab, door: Str) -> Bool {
  is_in_corridor_view(tab, css(".walker"))
    and is_in_corridor_view(tab, css(".corridor > g", showing: door))
}

test "on a phone, the corridor follows the goose to the door where she stops" {
  set_time_limit(3m)
  tab = open_game("/?office=ministry-99")
  tab.resize(390, 800)
  for label in ["Brown", "Apples", "Sentry"] { tab.click(label) }
  give_up(tab)
  wait(5s)
  expect shows_goose_at(tab, "Permits")

  tab.click("Grass")
  wait(5s)
  expect shows_goose_at(tab, "Hats")
}

test "at any width, the goose is in view wherever she stops, and the page stays where it was" {
  set_time_limit(4m)
  address = each(Address { level: :ministry, number: 99 }, Address { level: :parish, number: 2 })
  desks = Office.at(address).desks
  tab = open_game("/?office={address.code()}")
  tab.set_frame_rate(10)
  give_up(tab)
  for given, form in Map.of(every_form(), form => (stamp(desks, form), form)) {
    door: Text = if given is :approved { "Permits" } else { given.title() }
    tab.resize(320, 480)
    fill_in(tab, form)
    before = tab.bounding_box(css(".application"))
    wait(4s)
    expect shows_goose_at(tab, door) and tab.bounding_box(css(".application")) == before

    // The corridor is narrow again at 921, where it first goes beside the form.
    for width in [1400, 390, 700, 921] {
      tab.resize(width, 480)
      wait(200ms)
      expect shows_goose_at(tab, door)
    }
  }
}

test "the corridor can be scrolled away from the goose, until the form is next changed" {
  set_time_limit(2m)
  tab = open_game("/")
  tab.resize(320, 800)
  give_up(tab)
  tab.scroll_by(css(".regulations figure"), 2000.0, 0.0)
  wait(5s)
  expect is_in_corridor_view(tab, css(".corridor > g", showing: "Permits"))

  tab.click("Cake")
  wait(1s)
  expect shows_goose_at(tab, "Trades")
}

test "no two doors of a corridor share a color" {
  set_time_limit(2m)
  tab = open_game("/?office=ministry-4")
  give_up(tab)
  colors = Department.all.map(department => {
    tab.attribute(css(".nameplate", text: department.title), "fill")
  })

  expect Set.of(colors).size == 11
}

test "giving up counts the corrections, and shows what each waiting client should have sent" {
  set_time_limit(2m)
  tab = open_game("/?office=parish-2")
  for form in [vicars_form(), form_with([:wagon, :furious, :bucket, :music])] { send(tab, form) }
  expect verdict(tab) == "No. 2: returned by Conduct."
  buy_correction(tab, 6)
  expect clerk_says(tab) == "Change Wagon to Castle, and it will be approved."
  expect tab.count(css(".remedy")) == 0
  give_up(tab)
  outcome = "You gave up with 1 permit out of 3, after 2 forms and 1 correction."
  expect tab.texts(css(".outcome")) == [outcome]
  expect tab.texts(css(".remedy h3"))
    == ["What Miss Leaven should have sent", "What Adm. Keel should have sent"]
  expect remedy(tab, 1) == "Baker, Wagon to Castle, White, Furious, Bonnet, Bucket, Grass, Music"
  expect remedy(tab, 2)
    == "Admiral, Cottage to Castle, White, Placid to Furious, Bonnet, Pond to Bathtub, Grass, Eggs"
  expect tab.texts(css(".remedy ins")) == ["Castle", "Castle", "Furious", "Bathtub"]

  saved = stored_save(tab)
  tab.click("Put Adm. Keel's form on the counter")
  wait(3s)
  expect verdict(tab) == "This one would be approved!" and shows_goose_at(tab, "Permits")
  expect tab.texts(css(".choice:has(:checked)")).join(" ")
    == "Admiral Castle White Furious Bonnet Bathtub Grass Eggs"
  expect tab.texts(css(".outcome, .permit strong")) == [outcome, "Canon Bell"]
  expect stored_save(tab) == saved
}

fn remedy(tab: BrowserTab, place: Int) -> Text {
  tab.texts(css(".remedy:nth-of-type({place}) li")).join(", ")
}

test "a client's form at the ending starts from the last that was sent with their particulars" {
  set_time_limit(2m)
  tab = open_game("/?office=parish-2")
  for form in [vicars_attempt().amended([:slate]), vicars_attempt().amended([:sentry]), Form()] {
    send(tab, form)
  }

  give_up(tab)
  expect tab.count(css(".remedy")) == 3
  expect remedy(tab, 1)
    == "Vicar, Wagon, White, Placid, Crown, Pond to Bathtub, Grass, Sentry to Eggs"
}

test "on a phone, each client's goose can be watched along the whole corridor" {
  set_time_limit(2m)
  tab = open_game("/?office=parish-2")
  tab.resize(320, 568)
  give_up(tab)
  expect not tab.overflows_horizontally(css("html, .remedy"))
  for name in ["Miss Leaven", "Canon Bell"] {
    tab.press_in("Put {name}'s form on the counter", "enter")
    expect tab.attribute(css(".walker"), "style") == "translate: 38px 106px;"
    wait(3s)
    corridor = tab.bounding_box(css(".regulations figure"))
    expect -1.0 <= corridor.y and corridor.y + corridor.height <= 569.0
    expect shows_goose_at(tab, "Permits")
  }
}
