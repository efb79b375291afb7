// Desks and forms that tests write out by hand.
import ./form { Answer, Form }
import ./office { Address, Office }
import ./procedure { Department, Desk }

// The answers that aren't given are the first of each field: a baker in a cottage, and so on.
pub fn form_with(answers: [Answer]) -> Form { Form().amended(answers) }

pub fn objector(department: Department, pattern: [Answer]) -> Desk {
  Desk { department, pattern, duty: :objects }
}

pub fn waver(department: Department, pattern: [Answer], count: u8) -> Desk {
  Desk { department, pattern, duty: :waves_past(count) }
}

// Tests work out their answers by hand from this office, which office.tests pins down.
//   1. Trades returns a baker or an admiral whose goose is placid or gloomy.
//   2. Loopholes waves a bathtub or a bucket, with grass, past the next two desks.
//   3. Waterworks returns a pond.
//   4. Hats returns a bonnet.
//   5. Conduct returns a gloomy or furious goose in a cottage or a wagon.
//   6. Motives returns a sentry.
pub fn sample_office() -> Office { Office.at(Address { level: :parish, number: 2 }) }

// These are acceptable forms for its clients: Canon Bell, Miss Leaven and Adm. Keel.
pub fn vicars_form() -> Form { form_with([:vicar, :wagon, :crown, :bucket]) }
pub fn bakers_form() -> Form { form_with([:baker, :castle, :furious, :bathtub]) }
pub fn admirals_form() -> Form { form_with([:admiral, :castle, :furious, :bucket]) }

// Waterworks returns this form of Canon Bell's, which is one answer from approval.
pub fn vicars_attempt() -> Form { form_with([:vicar, :wagon, :crown]) }
