// Desks and forms that tests write out by hand.
import ./form { Answer, Form }
import ./procedure { Department, Desk }

// The answers that aren't given are the first of each field: a baker in a cottage, and so on.
pub fn form_with(answers: [Answer]) -> Form { Form().amended(answers) }

pub fn objector(department: Department, pattern: [Answer]) -> Desk {
  Desk { department, pattern, duty: :objects }
}

pub fn waver(department: Department, pattern: [Answer], count: u8) -> Desk {
  Desk { department, pattern, duty: :waves_past(count) }
}
