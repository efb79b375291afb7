// Finds clients for an office. Each is made from a form that the office approves, by fixing a few
// of its answers, so nobody is given a hopeless case.
import random { Rng }
import ./form { Answer, Field, Form, are_in_different_fields, every_form }
import ./procedure { Desk, stamp }

// The particulars are the answers that the client won't change. They begin with an occupation.
pub type Client { pub readonly name: Text, pub readonly particulars: List<Answer> }
  claim are_in_different_fields(@particulars)

pub fn Client.yourself() -> Client {
  claim every draft: Form { result.form(draft) == draft }

  Client { name: "Yourself", particulars: [] }
}

// The form that this client sends, when the player has filled in `draft` for them.
pub fn Client.form(self, draft: Form) -> Form {
  claim result.has_all(@particulars)
  claim every field: Field {
    result.answer(field) == draft.answer(field)
      or any fixed in @particulars { fixed.field == field }
  }

  // The padlocks never keep a player from a form that would earn the client's permit.
  claim if draft.fits(@particulars) { result == draft }

  draft.amended(@particulars)
}

// Permits read the particulars as a pattern, in which they're never alternatives.
pub proof fn every_particular_is_needed(client: Client, form: Form) {
  claim form.fits(client.particulars) == form.has_all(client.particulars)
}

pub spec fn can_be_approved(desks: [Desk], client: Client) -> Bool {
  any form: Form {
    form.has_all(client.particulars) and stamp(desks, form) is :approved
  }
}

pub spec fn have_different_occupations(clients: [Client]) -> Bool {
  every later in 0..clients.size {
    every earlier in 0..later {
      any one in clients[earlier].particulars {
        any other in clients[later].particulars {
          one.field is :occupation and other.field is :occupation and one != other
        }
      }
    }
  }
}

table names(occupation: Answer) -> List<Text> {
  :baker => ["Mrs Crumb", "Mr Bunyard", "Miss Leaven", "Mr Cobb", "Mrs Eccles"]
  :vicar => ["Rev. Pew", "Rev. Tithe", "Canon Bell", "Rev. Vesper", "Dean Lent"]
  else   => ["Adm. Keel", "Adm. Bilge", "Adm. Fathom", "Adm. Davit", "Adm. Spume"]
}

// The forms that an office approves, and those of them that it would approve with no waves at all.
type Approvals { all: List<Form>, unaided: List<Form> }

fn Approvals.of(desks: [Desk]) -> Approvals {
  objectors = desks.filter(desk => desk.duty is :objects)
  all = every_form().filter(form => stamp(desks, form) is :approved)
  Approvals { all, unaided: all.filter(form => stamp(objectors, form) is :approved) }
}

fn Approvals.count(self, particulars: [Answer]) -> Int {
  @all.count(form => form.fits(particulars))
}

fn Approvals.need_wave(self, particulars: [Answer]) -> Bool {
  not @unaided.any(form => form.fits(particulars))
}

const cases_drawn = 30

// A case is an occupation and `extras` more answers, all from one approved form.
fn Approvals.draw_cases(
  self,
  edit rng: Rng,
  occupation: Answer,
  extras: Size,
) -> List<List<Answer>> {
  claim every case in result { are_in_different_fields(case) }
  claim if occupation.field is :occupation {
    every case in result { case.has(occupation) }
  }

  forms = @all.filter(form => form.has(occupation))
  rng.sample(forms, cases_drawn).map(form => draw_case(edit rng, form, extras))
}

fn draw_case(edit rng: Rng, form: Form, extras: Size) -> List<Answer> {
  claim are_in_different_fields(result) and result.has(form.answer(:occupation))

  case = [form.answer(:occupation)] + rng.sample(form.answers[1..], extras)
  case.sorted_by(answer => Int(answer))
}

// Proposes a baker, a vicar and an admiral, so that no one form can serve two of them. The first
// can get a permit without being waved past anything, and the other two can't.
pub fn propose_clients(edit rng: Rng, desks: [Desk], odds: Int) -> List<Client>? {
  claim if result is some(clients) { have_different_occupations(clients) }

  approvals = Approvals.of(desks)
  var clients = List<Client>()
  occupations = rng.sample(Field.occupation.answers(), 3)
  for turn, occupation in occupations {
    invariant clients.size == turn
    invariant every at in 0..turn { clients[at].particulars.has(occupations[at]) }

    extras = if turn == 2 { 3 } else { 2 }
    var cases = approvals.draw_cases(edit rng, occupation, extras)
    cases.retain(case => approvals.need_wave(case) == (turn > 0) and not is_giveaway(desks, case))

    // The case that comes closest to the odds is hard enough, and no harder than it has to be.
    most_approved = 3.pow(Field.all.size - 1 - extras) / (odds * (turn + 1))
    cases.retain(case => approvals.count(case) <= most_approved)
    particulars = try cases.max_by(case => approvals.count(case))
    clients.push(Client { name: try rng.choice(names(occupation)), particulars })
  }

  clients
}

// There's nothing to discover if the form is approved before anyone has touched it, or if the
// particulars earn a wave by themselves.
fn is_giveaway(desks: [Desk], particulars: [Answer]) -> Bool {
  stamp(desks, Form().amended(particulars)) is :approved
    or desks.any(desk => desk.duty is :waves_past(_) and settles(particulars, desk.pattern))
}

fn settles(particulars: [Answer], pattern: [Answer]) -> Bool {
  pattern.all(
    wanted => particulars.any(fixed => fixed.field == wanted.field and pattern.has(fixed))
  )
}
