// Who is at the counter, and the form that they're filling in. Nothing that's done here is a move.
import ./casefile { Casefile }
import ./disclosure { Disclosure }
import ./drafts { kept_drafts }
import ./form { Answer, Form }
import ./notices { notice_board }
import ./office { Address }
import ./queue { Applicant }

pub helper front_counter(
  address: Address,
  file: Casefile,
  known: Disclosure,
  notices: notice_board,
) {
  // Each applicant has a form of their own, which starts as the last one that could have been
  // theirs.
  fn first_form(applicant: Applicant) -> Form {
    particulars = known.person(applicant).particulars
    file.sent.last_where(sent => sent.fits(particulars)) else Form()
  }

  live drafts = kept_drafts(address, applicant => first_form(applicant))

  // The ending has no queue.
  pub live called: Applicant = if file.is_closed { :yourself } else { @drafts.called }
  pub live person = known.person(@called)
  pub live form = @person.form(@drafts.form_of(@called))

  pub fn call(applicant: Applicant) { @drafts.call(applicant) }

  pub fn tick(answer: Answer) {
    @drafts.set_form(@called, @drafts.form_of(@called).amended([answer]))
  }

  pub fn copy_form(original: Form) {
    @drafts.set_form(@called, original)
    if not original.fits(@person.particulars) {
      notices.remark("Copied, apart from the answers that {@person.name} won't change.", :info)
    }
  }

  // The ending shows the player's own draft. This makes that the form which is on the counter now,
  // so that it doesn't change as the ending opens.
  pub fn keep_form_for_ending() { @drafts.set_form(:yourself, @form) }
}
