import test_tabs { BrowserTab, css }
import ./form { every_form }
import ./office { Address }
import ./playing { fill_in, open_game, pencil_in, send, verdict }
import ./stored { stored_save }

with test_tabs

// All that the page shows, apart from which office this is and who its clients are.
fn anonymous_screen(tab: BrowserTab, address: Address) -> Text {
  var screen = tab.screen().replace(address.code(), "").replace(address.title(), "")
  for client in tab.texts(css(".who > *")) { screen = screen.replace(client, "") }
  "{screen}\n{tab.count(css(".papers *"))} elements"
}

fn is_a_clients(office: Office, form: Form) -> Bool {
  office.clients.any(client => form.fits(client.particulars))
}

fn wins_a_permit(office: Office, form: Form) -> Bool {
  stamp(office.desks, form) is :approved and is_a_clients(office, form)
}

// These two have desks with the same names, in another order and with other regulations.
test "two offices look alike for as long as they have given the same stamps" {
  set_time_limit(3m)
  (here, there) = (Address { level: :parish, number: 4 }, Address { level: :parish, number: 13 })
  (office, other) = (Office.at(here), Office.at(there))
  tabs = [
    open_game("/?office={here.code()}"),
    open_game("/?office={there.code()}", browser: "other"),
  ]
  expect anonymous_screen(tabs[0], here) == anonymous_screen(tabs[1], there)
  for tab in tabs {
    pencil_in(tab, "Hats", ["Bonnet"])
    pencil_in(tab, "Precedents", ["Eggs"])
  }

  // Each stamp that the two can agree on is earned, with and without the offer of a correction.
  // Their clients differ, which is no secret, so a form has to be a client's at both or at neither.
  alike = every_form().filter(form => {
    stamp(office.desks, form) == stamp(other.desks, form)
      and is_a_clients(office, form) == is_a_clients(other, form)
      and not wins_a_permit(office, form)
      and not wins_a_permit(other, form)
  })

  to_send =
    Map.of(alike, form => ((stamp(office.desks, form).title(), is_a_clients(office, form)), form))
  expect to_send.count((kind, _) => not kind.1) >= 4 and to_send.has(("Approved", false))
  expect to_send.any((kind, _) => kind.1)
  for _, form in to_send {
    for tab in tabs { send(tab, form) }
    expect anonymous_screen(tabs[0], here) == anonymous_screen(tabs[1], there)
  }

  // A form that would tell them apart gives nothing away while it lies on the counter.
  telling = every_form().filter(form => stamp(office.desks, form) != stamp(other.desks, form))
  for _, form in Map.of(telling, form => (stamp(office.desks, form).title(), form)) {
    for tab in tabs { fill_in(tab, form) }
    expect anonymous_screen(tabs[0], here) == anonymous_screen(tabs[1], there)
  }

  for tab in tabs { tab.click("Submit form") }
  expect anonymous_screen(tabs[0], here) != anonymous_screen(tabs[1], there)
  expect verdict(tabs[0]) != verdict(tabs[1])

  // Even now, what's saved has only the player's own forms and guesses.
  saved = stored_save(tabs[0], code: "parish-4")
  expect saved is not none and saved == stored_save(tabs[1], code: "parish-13")
}
