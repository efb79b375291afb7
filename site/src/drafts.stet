// The forms that are being filled in, one for each applicant, and whose is on the counter.
import json { Json }
import storage
import ./form { Form }
import ./office { Address }

// The player is applicant 0, and the three clients follow.
pub type Turn = Int where 0 <= it <= 3

pub data Drafts { called: Turn, forms: List<Form> } where forms.size == 4
pub Drafts is Json

// Each tab has drafts of its own, so that a form never changes under the hand that's about to send
// it. A new tab starts with those that were changed last.
pub helper kept_drafts(address: Address, first_forms: List<Form>) {
  live name = "drafts-{address.code()}"
  live untouched = Drafts { called: 0, forms: first_forms }

  // If storage is full, the player is told at their next move, and not at every tick.
  live in_tab = storage.slot(@name, @untouched, area: :session, shows_notice: false)
  live in_browser = storage.slot(@name, @untouched, shows_notice: false)

  pub var value = @in_tab.found else @in_browser.value

  // Once a tab has shown these they're its own, whether or not they're changed here.
  task keep_in_tab { @in_tab.set(@value) }

  pub fn change(make_change: pure fn(edit Drafts)) {
    make_change(edit @value)
    @in_tab.set(@value)
    @in_browser.set(@value)
  }
}
