// A model of the procedure, which shares no code with the real one.
import ./form { Field, Form }
import ./procedure { Desk, Stamp }

fn acts_on(desk: Desk, form: Form) -> Bool {
  not desk.pattern.is_empty() and Field.all.all(field => {
    wanted = desk.pattern.filter(answer => answer.field == field)
    wanted.is_empty() or wanted.any(answer => form.answers.has(answer))
  })
}

// The desk at `absent` keeps its place in the corridor, but there's nobody at it.
pub fn plain_stamp(desks: [Desk], form: Form, absent: Int? = none) -> Stamp {
  var at = 0
  while at < desks.size {
    if absent != at and acts_on(desks[at], form) {
      match desks[at].duty {
        :objects => return :returned(desks[at].department)
        :waves_past(count) => at += count
      }
    }

    at += 1
  }

  :approved
}
