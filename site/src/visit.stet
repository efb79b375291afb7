// A game at one office, which all the views share: what they may know of it, and its moves.
import tasks
import worker
import widgets/dialog
import ./archive
import ./counter { front_counter }
import ./disclosure { Disclosure }
import ./form { Answer }
import ./mapping { Drag }
import ./notices { notice_board }
import ./office { Address, Office }
import ./procedure { Department }
import ./queue { all_clients }
import ./wording

// The views can pass this on but can't look inside, so they have only what `known` and `file` tell
// them. It carries its own address, from which a game takes its name and its place in storage.
pub type SealedOffice { pub readonly address: Address, office: Office }

fn secret_office(address: Address) -> SealedOffice {
  claim result.address == address

  SealedOffice { address, office: Office.at(address) }
}

// Generating an office can take a phone many seconds, so a worker does it. This gives none if the
// worker can't be loaded, or panics. Stopping the caller stops the worker.
pub fn open_office(address: Address) -> SealedOffice? {
  await tasks.isolated(() => await worker.run(() => secret_office(address))) catch _ { none }
}

// `on.win` runs when a form that's sent from this tab earns the last permit.
pub helper visit(sealed: SealedOffice, on.win) {
  pub live address = sealed.address
  live office = sealed.office
  live saved = archive.saved_game(@address, @office)

  pub live file = @saved.file
  pub live known = Disclosure.of(@office, @file)

  live notices = notice_board(@saved.loss, @saved.unsaved.size)
  pub live counter = front_counter(@address, @file, @known, @notices)

  pub fn submit() {
    waiting = all_clients.filter(client => @known.permit_of(client) is none)
    _ = @saved.make(:submit(@counter.form))

    served = waiting.first_where(client => @known.permit_of(client) is not none) else return
    if @known.forms_to_win is none {
      @notices.remark("{@known.person(served).name} may keep a goose. Who's next?", :success)
    } else {
      on.win()
    }
  }

  // The question is asked from here so that it stays up, whatever another tab does to the counter.
  pub action ask_for_correction(shown: u8) {
    skip if running

    returned = @counter.form
    detail = "The clerk will correct one answer, and add his fee to your score."
    is_sure =
      await dialog.confirm("Buy a correction for {shown}?", detail, "Pay {shown}", "Not now")
    if not is_sure { return }

    is_bought = @saved.make(:buy_correction(@address.level, returned, shown))
    if not is_bought {
      @notices.remark("Your file has changed in another tab, so nothing was charged.", :info)
    }
  }

  pub fn read_regulations() {
    @counter.keep_form_for_ending()
    _ = @saved.make(:close)
  }

  pub fn mark_answer(department: Department, answer: Answer, is_marked: Bool) {
    _ = @saved.make(:mark_answer(department, answer, is_marked))
  }

  pub fn set_wave(department: Department, count: u8) {
    _ = @saved.make(:set_wave(department, count))
  }

  pub fn drag_card(drag: Drag) { _ = @saved.make(:drag_card(drag)) }
}
