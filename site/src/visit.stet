// The state of a game at one office, which all the views share.
import storage
import widgets/toasts
import ./casefile { Casefile }
import ./clients { Client }
import ./form { Answer, Form }
import ./office { Address, Office }

pub helper visit(address: Address) {
  live saved = storage.slot("casefile-{address.code()}", Casefile())

  pub live office = Office.at(address)
  pub live file = @saved.value

  // The player comes first, as an applicant who is free to say anything.
  pub live applicants: List<Client> =
    [Client { name: "Yourself", particulars: [] }] + @office.clients

  pub var turn = 0
  pub live applicant = @applicants[@turn]

  // Each applicant has a form of their own, which starts as the last one that could have been
  // theirs.
  var drafts = @applicants.map(
    client => @file.sent.last_where(sent => sent.fits(client.particulars)) else Form()
  )

  pub live form = @drafts[@turn].amended(@applicant.particulars)

  pub fn call_applicant(index: Int) { @turn = index }

  pub fn tick(answer: Answer) { @drafts[@turn].tick(answer) }

  pub fn copy_form(original: Form) {
    @drafts[@turn] = original
    if not original.fits(@applicant.particulars) {
      toasts.show("Copied, apart from the answers that {@applicant.name} won't change.")
    }
  }

  pub fn submit() {
    submitted = @form
    @saved.change(it => it.submit(submitted))
  }
}
