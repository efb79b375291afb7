// The state of a game at one office, which all the views share.
import tasks
import worker
import widgets/dialog
import widgets/toasts
import ./archive
import ./correction
import ./disclosure { Disclosure }
import ./drafts { kept_drafts }
import ./form { Answer, Form }
import ./mapping { Drag }
import ./office { Address, Office }
import ./procedure { Department }
import ./queue { Applicant, all_clients }
import ./wording

// The views can pass this on but can't look inside, so they have only what `known` and `file` tell
// them. It carries its own address, from which a game takes its name and its place in storage.
pub type SealedOffice { pub readonly address: Address, office: Office }

fn secret_office(address: Address) -> SealedOffice {
  claim result.address == address

  SealedOffice { address, office: Office.at(address) }
}

// Generating an office can take a phone many seconds, so a worker does it. This gives none if the
// worker can't be loaded, or panics. Stopping the caller stops the worker.
pub fn open_office(address: Address) -> SealedOffice? {
  await tasks.isolated(() => await worker.run(() => secret_office(address))) catch _ { none }
}

pub helper visit(sealed: SealedOffice) {
  pub live address = sealed.address
  live office = sealed.office
  live saved = archive.saved_game(@address, @office)

  pub live file = @saved.file
  pub live known = Disclosure.of(@office, @file)
  pub live forms_to_win = @known.forms_to_win
  pub live has_notes = @file.map.any(desk => not desk.pattern.is_empty())
  pub live fee = correction.fee(@address.level, @known.is_fee_halved)

  // Each applicant has a form of their own, which starts as the last one that could have been
  // theirs.
  fn first_form(applicant: Applicant) -> Form {
    particulars = @known.person(applicant).particulars
    @file.sent.last_where(sent => sent.fits(particulars)) else Form()
  }

  live drafts = kept_drafts(@address, applicant => first_form(applicant))

  // The ending has no queue.
  pub live called: Applicant = if @file.is_closed { :yourself } else { @drafts.called }
  pub live person = @known.person(@called)
  pub live form = @person.form(@drafts.form_of(@called))

  var has_just_won = false
  pub live is_celebrating = @has_just_won and @forms_to_win is not none and not @file.is_closed

  pub fn stop_celebrating() { @has_just_won = false }

  // A remark mustn't be seen at another office. Only a toast that has a button can be taken down,
  // which happens when the code that's showing it is stopped.
  action remark(text: Text, kind: toasts.Kind) {
    restart if running for text

    _ = await toasts.show_with_button(text, "Noted", kind: kind, duration: 5s)
  }

  task withdraw_remarks_on_leaving {
    on_exit(() => remark.stop())
    await until false
  }

  task report_loss {
    restart on @saved.loss

    loss = @saved.loss else return
    _ = await toasts.show_with_button(wording.loss(loss), "Noted", kind: :warning, duration: 0s)
  }

  // Each move that isn't saved takes down the last one's warning, and puts up its own.
  task report_unsaved_moves {
    run while not @saved.unsaved.is_empty()
    restart on @saved.unsaved.size

    _ = await toasts.show_with_button(wording.not_saved, "Noted", kind: :warning, duration: 0s)
  }

  pub fn call(applicant: Applicant) { @drafts.call(applicant) }

  pub fn tick(answer: Answer) {
    @drafts.set_form(@called, @drafts.form_of(@called).amended([answer]))
  }

  pub fn copy_form(original: Form) {
    @drafts.set_form(@called, original)
    if not original.fits(@person.particulars) {
      remark("Copied, apart from the answers that {@person.name} won't change.", :info)
    }
  }

  pub fn submit() {
    submitted = @form
    waiting = all_clients.filter(client => @known.permit_of(client) is none)
    _ = @saved.make(:submit(submitted))

    served = waiting.first_where(client => @known.permit_of(client) is not none) else return
    if @forms_to_win is none {
      remark("{@known.person(served).name} may keep a goose. Who's next?", :success)
    } else {
      @has_just_won = true
    }
  }

  // The question is asked from here so that it stays up, whatever another tab does to the counter.
  pub action ask_for_correction() {
    skip if running

    (returned, shown) = (@form, @fee)
    detail = "The clerk will correct one answer, and add his fee to your score."
    is_sure =
      await dialog.confirm("Buy a correction for {shown}?", detail, "Pay {shown}", "Not now")
    if not is_sure { return }

    is_bought = @saved.make(:buy_correction(@address.level, returned, shown))
    if not is_bought {
      remark("Your file has changed in another tab, so nothing was charged.", :info)
    }
  }

  pub fn read_regulations() {
    // The ending shows the player's own form, so this keeps a client's from leaving the counter.
    @drafts.set_form(:yourself, @form)
    _ = @saved.make(:close)
  }

  pub fn mark_answer(department: Department, answer: Answer, is_marked: Bool) {
    _ = @saved.make(:mark_answer(department, answer, is_marked))
  }

  pub fn set_wave(department: Department, count: u8) {
    _ = @saved.make(:set_wave(department, count))
  }

  pub fn drag_card(drag: Drag) { _ = @saved.make(:drag_card(drag)) }
}
