import test_tabs { BrowserTab, css }
import ../form { Answer, Form }
import ../playing { buy_correction, call, clerk_says, open_game, send, verdict, win_in_four }
import ../samples { admirals_form, bakers_form, form_with, vicars_attempt, vicars_form }

with test_tabs

test "a client's permit is announced once" {
  tab = open_game("/")
  send(tab, vicars_form())
  tab.click("Submit form")
  send(tab, vicars_form().amended([:cake]))
  expect tab.is_visible("Canon Bell may keep a goose. Who's next?")
  expect tab.count(css(".toast")) == 1 and tab.count(css(".celebration")) == 0
}

test "the third permit wins the game" {
  set_time_limit(2m)
  tab = open_game("/")
  win_in_four(tab)
  expect tab.texts(css(".celebration h2")) == ["Three permits in 4 forms"]
  expect tab.texts(css(".permit strong")) == ["Canon Bell", "Miss Leaven", "Adm. Keel"]
  expect tab.texts(css(".permit .caption")) == ["Permit No. 2", "Permit No. 3", "Permit No. 4"]
  expect tab.count(css(".permit:nth-child(2) .prop-bathtub")) == 1

  tab.click("Finish my map first")
  tab.click("Submit form")
  expect tab.count(css(".celebration")) == 0
}

test "the permits are in the queue's order, whatever order they were earned in" {
  set_time_limit(2m)
  tab = open_game("/?office=parish-2")
  send(tab, admirals_form())
  expect tab.is_visible("Adm. Keel may keep a goose. Who's next?")
  send(tab, bakers_form())
  expect tab.is_visible("Miss Leaven may keep a goose. Who's next?")
  for form in [form_with([:vicar]), vicars_form()] { send(tab, form) }
  expect tab.texts(css(".celebration h2")) == ["Three permits in 4 forms"]
  expect tab.texts(css(".permit strong")) == ["Canon Bell", "Miss Leaven", "Adm. Keel"]
  expect tab.texts(css(".permit .caption")) == ["Permit No. 4", "Permit No. 2", "Permit No. 1"]
}

// The forms are Canon Bell's, Miss Leaven's and Adm. Keel's, and were the first three to be sent.
fn expect_permits(tab: BrowserTab, forms: [Form]) {
  expect tab.texts(css(".permit strong")) == ["Canon Bell", "Miss Leaven", "Adm. Keel"]
  expect tab.texts(css(".permit .caption")) == ["Permit No. 1", "Permit No. 2", "Permit No. 3"]
  for at, form in forms {
    picture = ".permit:nth-child({at + 1}) .likeness"
    drawn = Answer.all.filter(answer => tab.count(css("{picture} .prop-{answer.name}")) > 0)
    expect drawn == form.answers
    described = form.answers.map(answer => Text(answer.label)).join(", ")
    expect tab.name_of(css(picture)) == "Likeness: {described}"
  }
}

test "each permit's picture shows the form that earned it, and not a later one" {
  set_time_limit(3m)

  // The first set all have White, Grass and Eggs, so the second varies those.
  forms = each(
    [vicars_form(), bakers_form(), admirals_form()],
    [
      vicars_form().amended([:slate, :bathtub, :apples, :music]),
      bakers_form().amended([:brown, :bucket]),
      admirals_form().amended([:bathtub, :music]),
    ],
  )
  tab = open_game("/?office=parish-2")
  for form in forms { send(tab, form) }
  expect_permits(tab, forms)

  tab.click("Finish my map first")
  send(tab, vicars_form().amended([:cake]))
  tab.click("Read the regulations")
  expect_permits(tab, forms)
}

test "a winner sees their score on a phone" {
  set_time_limit(2m)
  tab = open_game("/")
  tab.resize(360, 740)
  win_in_four(tab)
  expect tab.bounding_box(css(".celebration h2")).y >= 0.0
}

test "a winner isn't offered their map once another tab has read the regulations" {
  set_time_limit(2m)
  tab = open_game("/")
  win_in_four(tab)
  expect tab.is_visible("Finish my map first")
  open_game("/").click("Read the regulations")
  expect not tab.is_visible("Finish my map first")
  expect tab.texts(css(".outcome")) == ["Three permits in 4 forms."]
}

fn follow_correction(tab: BrowserTab, sentence: Str) {
  buy_correction(tab, 6)
  expect clerk_says(tab) == sentence
  tab.click("Make the change")
  tab.click("Submit form")
}

test "a win with corrections gives the score, wherever it's announced" {
  set_time_limit(3m)
  tab = open_game("/?office=parish-2")
  send(tab, vicars_attempt())
  follow_correction(tab, "Change Pond to Bathtub, and it will be approved.")
  call(tab, "Miss Leaven")
  send(tab, form_with([:furious]))
  follow_correction(tab, "Change Cottage to Castle, and 1 other answer.")
  expect verdict(tab) == "No. 4: returned by Waterworks."
  follow_correction(tab, "Change Pond to Bathtub, and it will be approved.")
  call(tab, "Adm. Keel")
  send(tab, admirals_form())

  victory = "Three permits in 6 forms, with 3 corrections. Score: 24."
  expect tab.texts(css(".celebration h2")) == [victory]
  tab.click("Finish my map first")
  send(tab, form_with([:admiral]))
  expect verdict(tab) == "No. 7: returned by Trades." and tab.count(css(".clerk button")) == 0
  expect tab.texts(css(".won strong")) == [victory]
  tab.click("Read the regulations")
  expect tab.texts(css(".outcome")) == [victory]
}

test "a win with no corrections says nothing of them" {
  set_time_limit(2m)
  tab = open_game("/?office=parish-2")
  for form in [vicars_attempt(), vicars_form()] { send(tab, form) }
  tab.click("Copy form 1")
  expect tab.count(css(".clerk button")) == 0
  for form in [bakers_form(), admirals_form()] { send(tab, form) }
  expect tab.texts(css(".celebration h2")) == ["Three permits in 4 forms"]
  tab.click("Finish my map first")
  expect tab.texts(css(".won strong")) == ["Three permits in 4 forms."]
}
