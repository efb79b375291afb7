import ./form { Field }
import ./office { Address }
import ./plain_office { plain_stamp }
import ./samples { form_with, sample_office, vicars_form }

fn changing(from: Answer, to: Answer, others: Int) -> Correction {
  Correction { change: Change { from, to }, others }
}

test "the clerk corrects the topmost answer that has to change, and counts the rest" {
  office = sample_office()
  expect correct(office, form_with([:furious])) == changing(:cottage, :castle, 1)
  expect correct(office, form_with([:admiral])) == changing(:cottage, :castle, 2)

  ministry = Office.at(Address { level: :ministry, number: 99 })
  expect correct(ministry, form_with([:vicar, :top_hat, :bathtub])) == changing(:white, :brown, 2)
}

test "a tie goes to the form that's further left, where they first differ" {
  expect correct(sample_office(), form_with([:vicar, :wagon, :crown]))
    == changing(:pond, :bathtub, 0)

  // Brown would do as well, but the form that keeps White wins.
  town = Office.at(Address { level: :town, number: 12 })
  expect correct(town, form_with([:admiral, :wagon, :bucket, :apples]))
    == changing(:eggs, :music, 0)
}

expect correct(sample_office(), each(Form(), vicars_form())) is none

// This counts through the forms in the order of the tie-break, and keeps only a nearer one.
fn plain_correction(acceptable: [Form], form: Form) -> Correction? {
  var best: List<Change>? = none
  for goal in acceptable {
    var needed = List<Change>()
    for at in 0..8 {
      (from, to) = (form.answers[at], goal.answers[at])
      if from != to { needed.push(Change { from, to }) }
    }

    if needed.size < (best?.size else 9) { best = needed }
  }

  needed = try best
  Correction { change: try needed.first(), others: needed.size - 1 }
}

fn forms_from_the_left() -> List<Form> {
  List.filled_by(6561, number => {
    form_with(List.filled_by(8, row => Field.all[row].answers()[number / 3.pow(7 - row) % 3]))
  })
}

test "every client's every form is corrected as a plain search would, and so gets a permit" {
  set_time_limit(2m)
  office = Office.at(Address { level: each(Level.all), number: each(2, 12, 99) })
  forms = forms_from_the_left()
  for client in office.clients {
    own = forms.filter(form => client.particulars.all(answer => form.answers.has(answer)))
    acceptable = own.filter(form => plain_stamp(office.desks, form) is :approved)
    for form in own {
      correction = correct(office, form)
      expect correction == plain_correction(acceptable, form)

      var followed = copy form
      for left in reverse 0..(correction.map(it => it.others + 1) else 0) {
        next = correct(office, followed) else panic("there's more to change")
        expect next.others == left
        followed.tick(next.change.to)
      }

      expect acceptable.has(followed)
    }
  }
}
