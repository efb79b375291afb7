// An office is one puzzle: a secret list of desks, and three clients. Its address decides all of
// it.
import random
import ./clients { Client, can_be_approved, have_different_occupations, propose_clients }
import ./staffing { Level, propose_desks }
import ./form { Form, every_form }
import ./procedure { Desk, stamp }
import ./pruning { are_all_needed, are_all_reached, prune }

pub const offices_per_level = 999

pub type OfficeNumber = Int where 1 <= it <= offices_per_level
pub data Address { level: Level, number: OfficeNumber }

pub fn Address.title(self) -> Text { "{@level.title} No. {@number}" }

// The code names an office in links and in the browser's storage.
pub fn Address.code(self) -> Text { "{@level.name}-{@number}" }

pub fn Address.parse(code: Str) -> Address? {
  (level, some(number)) = code.cut('-') else return none
  Address { level: try Level.from_name(level), number: try OfficeNumber.of(try number.to_int()) }
}

pub proof fn a_code_names_one_office(address: Address) {
  claim Address.parse(address.code()) == some(address)
}

// The offices that a player may be sent to, when they ask for a new one.
pub fn new_offices(level: Level, present: Address, played: [Address]) -> List<Address> {
  claim not result.is_empty()
  claim every offered in result { offered.level == level and offered != present }

  // Nobody is sent back to an old game while there's an office that they haven't tried.
  claim every other: Address {
    if other.level == level and other != present and not played.has(other) {
      every offered in result { not played.has(offered) }
    }
  }

  all = List.filled_by(offices_per_level, index => Address { level, number: index + 1 })
  prove every other: Address { other.level != level or all[other.number - 1] == other }

  others = all.filter(address => address != present)
  untried = others.filter(address => not played.has(address))
  if untried.is_empty() { others } else { untried }
}

// No other file can make or change an Office, so its desks stay fixed for the whole game.
pub type Office {
  pub readonly desks: List<Desk>,
  pub readonly clients: List<Client>,

  // Listing these takes too long to do for each correction, so it's done as the office opens.
  pub readonly approved: List<Form>,
}
  claim are_all_reached(@desks)
  claim are_all_needed(@desks)
  claim @clients.size == 3
  claim every client in @clients { can_be_approved(@desks, client) }
  claim have_different_occupations(@clients)
  claim every form: Form { @approved.has(form) == (stamp(@desks, form) is :approved) }

pub fn Office.at(address: Address) -> Office {
  claim match address.level {
    :parish => result.desks.size == 6
    :town => 8 <= result.desks.size <= 9
    :ministry => 10 <= result.desks.size <= 11
  }

  claim stamp(result.desks, Form()) is not :approved

  var rng = random.stream(address.number, Int(address.level))
  loop {
    proposed = propose_desks(edit rng, address.level)

    // The first form that anyone sends is the untouched one, and it should come back.
    if stamp(proposed, Form()) is :approved { continue }

    // A proposal that pruning has left much smaller would be too easy for its level.
    desks = prune(proposed)
    if desks.size < address.level.fewest_desks() { continue }

    clients = propose_clients(edit rng, desks, address.level.odds) else continue
    approved = every_form().filter(form => stamp(desks, form) is :approved)
    if clients.size == 3 and all_have_a_chance(approved, clients) {
      return Office { desks, clients, approved }
    }
  }
}

fn all_have_a_chance(approved: [Form], clients: [Client]) -> Bool {
  claim if result {
    every client in clients {
      any form in approved { form.has_all(client.particulars) }
    }
  }

  clients.all(client => approved.any(form => form.fits(client.particulars)))
}

pub fn Office.client_of(self, form: Form) -> Client? {
  // No form serves two clients, so there's no doubt whose it is.
  claim if result is some(client) { @clients.has(client) }
  claim every client in @clients { form.has_all(client.particulars) == (result == some(client)) }

  @clients.first_where(client => form.fits(client.particulars))
}
