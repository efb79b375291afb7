// What the clerk would change on a form, to bring it nearer to approval.
import ./clients { Client }
import ./staffing { Level }
import ./form { Answer, Form }
import ./office { Office }
import ./procedure { stamp }

pub data Change { from: Answer, to: Answer }

// The clerk makes one change, and only counts the others that are needed.
pub data Correction { change: Change, others: Int }

pub spec fn differences(a: Form, b: Form) -> Int {
  range_list(0, 8).count(at => a.answers[at] != b.answers[at])
}

spec fn is_topmost_difference(a: Form, b: Form, at: Int) -> Bool {
  0 <= at < 8
    and a.answers[at] != b.answers[at]
    and every above in 0..at { a.answers[above] == b.answers[above] }
}

spec fn is_further_left(a: Form, b: Form) -> Bool {
  any at in 0..8 {
    is_topmost_difference(a, b, at) and Int(a.answers[at]) < Int(b.answers[at])
  }
}

pub spec fn is_acceptable(office: Office, client: Client, form: Form) -> Bool {
  form.has_all(client.particulars) and stamp(office.desks, form) is :approved
}

// The changes that turn one form into another, from the top.
pub fn changes(form: Form, goal: Form) -> List<Change> {
  claim result.size == differences(form, goal)
  claim every change: Change {
    result.has(change)
      == (change.from != change.to
        and change.from.field == change.to.field
        and form.has(change.from)
        and goal.has(change.to))
  }

  claim if result.first() is some(first) { is_topmost_difference(form, goal, Int(first.to.field)) }

  var found = List<Change>()
  for at in 0..8 {
    invariant found.size == range_list(0, at).count(row => form.answers[row] != goal.answers[row])
    invariant if found.first() is some(first) {
      is_topmost_difference(form, goal, Int(first.to.field))
    } else {
      every above in 0..at { form.answers[above] == goal.answers[above] }
    }

    (from, to) = (form.answers[at], goal.answers[at])
    if from != to { found.push(Change { from, to }) }
  }

  found
}

// A field's answers are numbered from left to right, so comparing these lists settles a tie.
fn columns(form: Form) -> List<Int> { form.answers.map(answer => Int(answer)) }

proof fn columns_settle_a_tie(a: Form, b: Form) {
  claim a == b or columns(b) < columns(a) or is_further_left(a, b)
}

pub fn nearest_acceptable(office: Office, client: Client, form: Form) -> Form {
  require office.clients.has(client)
  claim is_acceptable(office, client, result)
  claim every other: Form {
    if is_acceptable(office, client, other) and other != result {
      differences(form, result) < differences(form, other)
        or (differences(form, result) == differences(form, other)
          and is_further_left(result, other))
    }
  }

  acceptable = office.approved.filter(other => other.fits(client.particulars))
  nearest = acceptable.min_by(other => (changes(form, other).size, columns(other)))
    else panic("every client has an acceptable form")
  prove every other: Form {
    nearest == other or columns(other) < columns(nearest) or is_further_left(nearest, other)
  } by {
    columns_settle_a_tie(nearest, other)
  }

  nearest
}

// There's none for a form that's approved, or that's no client's.
pub fn correct(office: Office, form: Form) -> Correction? {
  claim (result is not none)
    == (stamp(office.desks, form) is not :approved
      and any client in office.clients { form.has_all(client.particulars) })
  claim every client in office.clients {
    if form.has_all(client.particulars) and result is some(correction) {
      goal = nearest_acceptable(office, client, form)
      at = Int(correction.change.to.field)
      is_topmost_difference(form, goal, at)
        and correction.change == Change { from: form.answers[at], to: goal.answers[at] }
        and correction.others == differences(form, goal) - 1
    }
  }

  client = try office.client_of(form)
  needed = changes(form, nearest_acceptable(office, client, form))
  Correction { change: try needed.first(), others: needed.size - 1 }
}

proof fn only_equal_forms_have_no_differences(a: Form, b: Form) {
  claim (differences(a, b) == 0) == (a == b)
}

proof fn one_change_moves_one_step(form: Form, answer: Answer, goal: Form) {
  spec changed = form.amended([answer])
  claim differences(changed, goal) >= differences(form, goal) - 1
  claim if goal.has(answer) and not form.has(answer) {
    differences(changed, goal) == differences(form, goal) - 1
  }
}

// Whoever follows corrections gets a permit, after just as many changes as they were first told.
pub proof fn a_correction_never_misleads(
  office: Office,
  client: Client,
  form: Form,
  given: Correction,
) {
  require office.clients.has(client), form.has_all(client.particulars)
  require correct(office, form) == some(given)

  spec changed = form.amended([given.change.to])
  claim changed.has_all(client.particulars) and differences(form, changed) == 1
  claim differences(changed, nearest_acceptable(office, client, changed))
    == differences(form, nearest_acceptable(office, client, form)) - 1
  claim (stamp(office.desks, changed) is :approved) == (given.others == 0)
  claim if given.others > 0 {
    correct(office, changed) is some(next) and next.others == given.others - 1
  }

  one_change_moves_one_step(form, given.change.to, nearest_acceptable(office, client, form))
  one_change_moves_one_step(form, given.change.to, nearest_acceptable(office, client, changed))
  only_equal_forms_have_no_differences(changed, nearest_acceptable(office, client, changed))
}

pub table fee(level: Level, is_halved: Bool) -> u8 {
  :parish   | false => 6
  :parish   | true  => 3
  :town     | false => 8
  :town     | true  => 4
  :ministry | false => 12
  :ministry | true  => 6
}
