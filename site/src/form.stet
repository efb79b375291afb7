// The application form: eight fields, with three answers to choose from in each.
import json { Json }

pub table Field | label: Str {
  occupation    | "Occupation"
  dwelling      | "Dwelling"
  plumage       | "Plumage"
  temper        | "Temper"
  headwear      | "Headwear"
  bathing       | "Bathing"
  diet          | "Diet"
  purpose       | "Purpose"
}

pub table Answer | field: Field | label: Str {
  baker          | :occupation  | "Baker"
  vicar          | :occupation  | "Vicar"
  admiral        | :occupation  | "Admiral"
  cottage        | :dwelling    | "Cottage"
  wagon          | :dwelling    | "Wagon"
  castle         | :dwelling    | "Castle"
  white          | :plumage     | "White"
  brown          | :plumage     | "Brown"
  slate          | :plumage     | "Slate"
  placid         | :temper      | "Placid"
  gloomy         | :temper      | "Gloomy"
  furious        | :temper      | "Furious"
  bonnet         | :headwear    | "Bonnet"
  top_hat        | :headwear    | "Top hat"
  crown          | :headwear    | "Crown"
  pond           | :bathing     | "Pond"
  bathtub        | :bathing     | "Bathtub"
  bucket         | :bathing     | "Bucket"
  grass          | :diet        | "Grass"
  apples         | :diet        | "Apples"
  cake           | :diet        | "Cake"
  eggs           | :purpose     | "Eggs"
  sentry         | :purpose     | "Sentry"
  music          | :purpose     | "Music"
}

pub Answer is Json

pub fn Field.answers(self) -> List<Answer> { Answer.all.filter(answer => answer.field == self) }

// A form is always filled in, with exactly one answer for each field.
pub type Form { pub readonly answers: List<Answer> }
  claim @answers.size == 8
  claim every i in 0..8 { Int(@answers[i].field) == i }

pub Form is Json

pub fn Form.new() -> Form {
  Form { answers: [:baker, :cottage, :white, :placid, :bonnet, :pond, :grass, :eggs] }
}

pub fn Form.answer(self, field: Field) -> Answer {
  claim result.field == field

  @answers[Int(field)]
}

pub fn Form.has(self, answer: Answer) -> Bool {
  claim result == @answers.has(answer)

  @answer(answer.field) == answer
}

pub spec fn Form.has_all(self, answers: [Answer]) -> Bool {
  every answer in answers { @has(answer) }
}

pub spec fn are_in_different_fields(answers: [Answer]) -> Bool {
  every later in 0..answers.size {
    every earlier in 0..later { answers[earlier].field != answers[later].field }
  }
}

pub fn Form.tick(edit self, answer: Answer) {
  claim @has(answer)
  claim every field: Field {
    field == answer.field or @answer(field) == old @answer(field)
  }

  @answers[Int(answer.field)] = answer
}

pub fn Form.amended(self, answers: [Answer]) -> Form {
  claim if are_in_different_fields(answers) { result.has_all(answers) }
  claim every field: Field {
    result.answer(field) == @answer(field) or answers.has(result.answer(field))
  }

  var form = self
  for answer in answers { form.tick(answer) }
  form
}

// A pattern is a list of answers. Those in one field are alternatives, and every field that's
// mentioned has to agree, so [:wagon, :pond, :bucket] means "a wagon, and a pond or a bucket".
pub fn Form.fits(self, pattern: [Answer]) -> Bool {
  claim result == every wanted in pattern {
    any given in pattern { given.field == wanted.field and @has(given) }
  }

  pattern.all(wanted => pattern.has(@answer(wanted.field)))
}

// There are only 6,561 forms, so a question about all of them is settled by trying each.
pub fn every_form() -> List<Form> {
  claim every form: Form { result.has(form) }

  var forms: List<Form> = [Form()]
  for done, field in Field.all {
    // Each way of answering the fields so far is in the list.
    invariant every wanted: Form {
      any form in forms { agree_before(form, wanted, done) }
    }

    answers = field.answers()
    prove every wanted: Form {
      answers.has(wanted.answer(field)) and wanted.has(wanted.answer(field))
    }

    prove Int(field) == done
    forms = forms.flat_map(form => form.variants(answers))
  }

  forms
}

fn Form.variants(self, answers: [Answer]) -> List<Form> {
  claim every wanted: Form {
    every answer in answers {
      if wanted.has(answer) and agree_before(self, wanted, Int(answer.field)) {
        any variant in result { agree_before(variant, wanted, Int(answer.field) + 1) }
      }
    }
  }

  answers.map(answer => @amended([answer]))
}

spec fn agree_before(a: Form, b: Form, count: Int) -> Bool {
  every at in 0..8 { at >= count or a.answers[at] == b.answers[at] }
}
