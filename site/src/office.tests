import ./form { Answer }
import ./procedure { route }
import ./samples { objector, waver }

// Checks by brute force all that the page tells a player about an office.
fn is_fair(address: Address) -> Bool {
  office = Office.at(address)
  forms = every_form()
  routes = forms.map(form => route(office.desks, form))
  for at, desk in office.desks {
    fields = Set.of(desk.pattern.map(answer => answer.field))
    if not (1 <= fields.size <= 2) { return false }
    if desk.department.field is some(own) and not fields.has(own) { return false }
    if desk.duty is :waves_past(count)
        and not (1 <= count <= 3 and at + count < office.desks.size) {
      return false
    }

    if not routes.any(steps => steps.get(at) is some(:waved | :returned)) { return false }
  }

  objectors = office.desks.filter(desk => desk.duty is :objects)
  for turn, client in office.clients {
    own = forms.filter(form => client.particulars.all(answer => form.has(answer)))
    if not own.any(form => stamp(office.desks, form) is :approved) { return false }
    if own.any(form => stamp(objectors, form) is :approved) != (turn == 0) { return false }
  }

  Set.of(office.desks.map(desk => desk.department)).size == office.desks.size
    and Set.of(office.clients.map(client => client.particulars[0])).size == 3
}

test "an office is fair" {
  set_time_limit(2m)
  expect is_fair(Address {
    level: each(Level.parish, Level.town, Level.ministry),
    number: each(1, 2, 3, 4, 500, 999),
  })
}

// Links and saved games hold only an address, so a change to the generator would spoil them.
test "an address always gives the same office" {
  office = Office.at(Address { level: :parish, number: 2 })
  expect office.desks == [
    objector(:trades, [:baker, :admiral, :placid, :gloomy]),
    waver(:loopholes, [:bathtub, :bucket, :grass], 2),
    objector(:waterworks, [:pond]),
    objector(:hats, [:bonnet]),
    objector(:conduct, [:cottage, :wagon, :gloomy, :furious]),
    objector(:motives, [:sentry]),
  ]
  expected: List<List<Answer>> = [
    [:vicar, :wagon, :crown],
    [:baker, :furious, :bonnet],
    [:admiral, :white, :bonnet, :grass],
  ]
  expect office.clients.map(client => client.particulars) == expected
}

test "the largest offices are pinned down too" {
  office = Office.at(Address { level: :ministry, number: 4 })
  expect office.desks.map(desk => Text(desk.department.name)).join(" ")
    == "motives precedents hats favours rations loopholes conduct waterworks housing trades feathers"
  expect office.clients.map(client => client.name) == ["Adm. Bilge", "Mrs Eccles", "Rev. Vesper"]
}

test "an address is read back from its code" (address: Address) {
  expect Address.parse(address.code()) == address
}

expect Address.parse(each("", "town", "town-0", "town-1000", "palace-3", "town-3-4")) is none
