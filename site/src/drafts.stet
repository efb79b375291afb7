// The forms that are being filled in, one for each applicant, and whose is on the counter.
import json { Json }
import storage
import ./form { Form }
import ./office { Address }
import ./queue { Applicant, all_applicants }

// Browsers hold each applicant as a number, which no other file needs to know.
type Turn = Int where 0 <= it <= 3

fn turn_of(applicant: Applicant) -> Turn {
  claim all_applicants[result] == applicant

  if applicant is :client(place) { place + 1 } else { 0 }
}

data Drafts { called: Turn, forms: List<Form> } where forms.size == 4
Drafts is Json

// Each tab has drafts of its own, so that a form never changes under the hand that's about to send
// it. A new tab starts with those that were changed last.
pub helper kept_drafts(address: Address, first_form: fn(Applicant) -> Form) {
  live name = "drafts-{address.code()}"

  live untouched = Drafts {
    called: turn_of(:yourself),
    forms: all_applicants.map(it => first_form(it)),
  }

  // If storage is full, the player is told at their next move, and not at every tick.
  live in_tab = storage.slot(@name, @untouched, area: :session, shows_notice: false)
  live in_browser = storage.slot(@name, @untouched, shows_notice: false)

  var value = @in_tab.found else @in_browser.value
  pub live called = all_applicants[@value.called]

  // Once a tab has shown these they're its own, whether or not they're changed here.
  task keep_in_tab { @in_tab.set(@value) }

  pub fn form_of(applicant: Applicant) -> Form { @value.forms[turn_of(applicant)] }

  pub fn call(applicant: Applicant) { change(it => it.called = turn_of(applicant)) }

  pub fn set_form(applicant: Applicant, form: Form) {
    change(it => it.forms[turn_of(applicant)] = form)
  }

  fn change(make_change: pure fn(edit Drafts)) {
    make_change(edit @value)
    @in_tab.set(@value)
    @in_browser.set(@value)
  }
}
