import codec
import sha256
import ./form { Answer }
import ./procedure { route }
import ./samples { objector, waver }
import ./plain_office { plain_stamp }

table is_right_size(level: Level, desks: Int) -> Bool {
  :parish   | 6       => true
  :town     | 8..=9   => true
  :ministry | 10..=11 => true
  _         | _       => false
}

// Checks by brute force all that the page tells a player about an office.
fn is_fair(office: Office, level: Level) -> Bool {
  if not is_right_size(level, office.desks.size) { return false }

  forms = every_form()
  if forms.any(form => stamp(office.desks, form) != plain_stamp(office.desks, form)) {
    return false
  }

  routes = forms.map(form => route(office.desks, form))
  for at, desk in office.desks {
    fields = Set.of(desk.pattern.map(answer => answer.field))
    if not (1 <= fields.size <= 2) { return false }
    if (desk.duty is :objects) != (desk.department.field is not none) { return false }
    if desk.department.field is some(own) and not fields.has(own) { return false }
    if desk.duty is :waves_past(count)
        and not (1 <= count <= 3 and at + count < office.desks.size) {
      return false
    }

    if not routes.any(steps => steps.get(at) is some(:waved | :returned)) { return false }
    if forms.all(form => plain_stamp(office.desks, form, absent: at) == stamp(office.desks, form)) {
      return false
    }
  }

  objectors = office.desks.filter(desk => desk.duty is :objects)
  for turn, client in office.clients {
    if client.particulars[0].field is not :occupation { return false }
    if stamp(office.desks, client.form(Form())) is :approved { return false }

    own = forms.filter(form => client.particulars.all(answer => form.has(answer)))
    if not own.any(form => stamp(office.desks, form) is :approved) { return false }
    if own.any(form => stamp(objectors, form) is :approved) != (turn == 0) { return false }
  }

  Set.of(office.desks.map(desk => desk.department)).size == office.desks.size
    and Set.of(office.clients.map(client => client.particulars[0])).size == 3
}

// All that there is to an office, with a line for each desk and each client.
fn written_out(office: Office) -> List<Text> {
  office.desks.map(desk => {
    duty: Text = if desk.duty is :waves_past(count) { "waves {count}" } else { "objects" }
    "{desk.department.name} {duty}: {names_of(desk.pattern)}"
  }) + office.clients.map(client => "{client.name}: {names_of(client.particulars)}")
}

fn names_of(answers: [Answer]) -> Text { answers.map(answer => Text(answer.name)).join(" ") }

// Gives a fingerprint of these offices, or names one that's unfair. slow/every_office.sh uses it
// too.
fn audit(level: Level, numbers: [Int]) -> Text {
  var lines = List<Text>()
  for number in numbers {
    address = Address { level, number }
    office = Office.at(address)
    if not is_fair(office, level) { return "{address.code()} is unfair" }
    lines += written_out(office)
  }

  codec.hex(sha256.sha256(lines.join("\n"))[..6])
}

test "an office is fair, and is the one that was first published" {
  set_time_limit(2m)
  (level, published) = each(
    (Level.parish, "6bf14ef4c358"),
    (Level.town, "32139f05e27a"),
    (Level.ministry, "b36b0f3fc8e4"),
  )
  expect audit(level, [1, 2, 3, 4, 500, 999]) == published
}

// Links and saved games hold only an address, so a change to the generator would spoil them.
test "an address always gives the same office" {
  office = Office.at(Address { level: :parish, number: 2 })
  expect office.desks == [
    objector(:trades, [:baker, :admiral, :placid, :gloomy]),
    waver(:loopholes, [:bathtub, :bucket, :grass], 2),
    objector(:waterworks, [:pond]),
    objector(:hats, [:bonnet]),
    objector(:conduct, [:cottage, :wagon, :gloomy, :furious]),
    objector(:motives, [:sentry]),
  ]
  expected: List<List<Answer>> = [
    [:vicar, :wagon, :crown],
    [:baker, :furious, :bonnet],
    [:admiral, :white, :bonnet, :grass],
  ]
  expect office.clients.map(client => client.particulars) == expected
}

test "a Town Hall is pinned down too" {
  expect written_out(Office.at(Address { level: :town, number: 12 })) == [
    "waterworks objects: vicar admiral bathtub",
    "conduct objects: wagon castle gloomy furious",
    "loopholes waves 2: gloomy music",
    "hats objects: crown",
    "motives objects: white slate eggs sentry",
    "rations objects: gloomy furious grass cake",
    "feathers objects: baker vicar brown",
    "precedents waves 1: wagon bucket",
    "trades objects: vicar admiral bonnet top_hat",
    "Mrs Eccles: baker slate cake",
    "Adm. Spume: admiral placid apples",
    "Dean Lent: vicar gloomy pond apples",
  ]
}

test "the largest offices are pinned down too" {
  expect written_out(Office.at(Address { level: :ministry, number: 4 })) == [
    "motives objects: baker admiral sentry music",
    "precedents waves 1: cottage wagon eggs",
    "hats objects: top_hat crown apples cake",
    "favours waves 3: white pond",
    "rations objects: grass eggs",
    "loopholes waves 3: white placid",
    "conduct objects: placid furious apples cake",
    "waterworks objects: pond bucket apples cake",
    "housing objects: cottage bathtub bucket",
    "trades objects: baker vicar cottage castle",
    "feathers objects: white slate sentry music",
    "Adm. Bilge: admiral bonnet apples",
    "Mrs Eccles: baker placid apples",
    "Rev. Vesper: vicar slate crown apples",
  ]
}

test "an address is read back from its code" (address: Address) {
  expect Address.parse(address.code()) == address
}

expect Address.parse(each("", "town", "town-0", "town-1000", "palace-3", "town-3-4")) is none
