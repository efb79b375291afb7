// What the clerk would change on a form, to bring it nearer to approval.
import ./clients { Client }
import ./drafting { Level }
import ./form { Answer, Field, Form }
import ./office { Office }

pub data Change { from: Answer, to: Answer }

// The clerk makes one change, and only counts the others that are needed.
pub data Correction { change: Change, others: Int }

// The changes that turn one form into another, from the top.
pub fn changes(form: Form, goal: Form) -> List<Change> {
  Field.all
    .filter(field => form.answer(field) != goal.answer(field))
    .map(field => Change { from: form.answer(field), to: goal.answer(field) })
}

fn distance(a: Form, b: Form) -> Int {
  Field.all.count(field => a.answer(field) != b.answer(field))
}

// A field's answers are numbered from left to right, so comparing these lists settles a tie.
fn columns(form: Form) -> List<Int> { form.answers.map(answer => Int(answer)) }

pub fn nearest_acceptable(office: Office, client: Client, form: Form) -> Form {
  require office.clients.has(client)

  acceptable = office.approved.filter(other => other.fits(client.particulars))
  acceptable.min_by(other => (distance(form, other), columns(other)))
    else panic("every client has an acceptable form")
}

// There's none for a form that's approved, or that's no client's.
pub fn correct(office: Office, form: Form) -> Correction? {
  client = try office.client_of(form)
  needed = changes(form, nearest_acceptable(office, client, form))
  Correction { change: try needed.first(), others: needed.size - 1 }
}

// The clerk respects paperwork, and halves his fee for a map that explains every stamp.
pub table fee(level: Level, is_halved: Bool) -> u8 {
  :parish   | false => 6
  :parish   | true  => 3
  :town     | false => 8
  :town     | true  => 4
  :ministry | false => 12
  :ministry | true  => 6
}
