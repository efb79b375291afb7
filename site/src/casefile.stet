// All that a player has done at one office, and what each move does to it. Stamps, permits and what
// the clerk said aren't kept here. They're worked out from the forms whenever they're needed, so
// they can't disagree with the office.
import json { Json }
import ./correction { correct, fee }
import ./staffing { Level }
import ./form { Answer, Form }
import ./office { Office }
import ./mapping { Drag, blank_map, explains, is_map_of }
import ./procedure { Department, Desk, stamp }

part casefile/restoring, casefile/scoring

// What was paid to have a form corrected.
pub data Receipt { form: Form, fee: u8 }
pub Receipt is Json

// The file is closed when the player reads the real regulations.
pub type Casefile {
  pub readonly sent: List<Form>,
  pub readonly map: List<Desk>,
  pub readonly is_closed: Bool = false,
  pub readonly receipts: List<Receipt> = [],

  // This keeps a save off the pending list. Reopening clears it, so the next move saves without it.
  pub readonly is_thrown_out: Bool = false,
}
  // No form is counted against the player twice.
  // allow(slow-guard): a game takes dozens of forms, and only 6,561 exist.
  claim every later in 0..@sent.size {
    every earlier in 0..later { @sent[earlier] != @sent[later] }
  }

  // No correction is paid for twice.
  // allow(slow-guard): there are fewer of these than forms.
  claim every later in 0..@receipts.size {
    every earlier in 0..later { @receipts[earlier].form != @receipts[later].form }
  }

  // Nothing that a player does after seeing the answers can change how they're marked.
  claim every method { not old @is_closed or identical(self, old self) }

  // No move loses a form, or leaves a map that `restore` would replace.
  claim every method {
    @sent.size >= old @sent.size and @sent[..old @sent.size] == old @sent
  }
  claim every method {
    not is_map_of(old @map, old @map) or is_map_of(@map, old @map)
  }

  // Only a purchase changes the receipts, and it only adds to them.
  claim every method except [buy_correction] { @receipts == old @receipts }

pub Casefile is Json

pub fn Casefile.new(office: Office) -> Casefile {
  claim result.sent.is_empty() and not result.is_closed and is_map_of(result.map, office.desks)
  claim result.receipts.is_empty() and not result.is_thrown_out

  Casefile { sent: [], map: blank_map(office.desks) }
}

pub fn Casefile.submit(edit self, form: Form) {
  // Nobody can earn a permit after seeing the answers.
  claim @sent == if @is_closed or old @sent.has(form) { old @sent } else { old @sent + [form] }
  claim @is_closed == old @is_closed and @map == old @map

  if not @is_closed and not @sent.has(form) { @sent.push(form) }
}

pub fn Casefile.close(edit self) {
  claim @is_closed and @sent == old @sent and @map == old @map

  @is_closed = true
}

// This is all that throwing a game out does to it.
pub fn Casefile.unlist(edit self) {
  claim @is_closed or @is_thrown_out
  claim @sent == old @sent and @map == old @map and @is_closed == old @is_closed

  if not @is_closed { @is_thrown_out = true }
}

pub fn Casefile.mark_answer(edit self, department: Department, answer: Answer, is_marked: Bool) {
  if not @is_closed {
    mapping.mark_answer(edit @map, department, answer, is_marked)
  }
}

pub fn Casefile.set_wave(edit self, department: Department, count: u8) {
  require department.field is none, 1 <= count <= 3

  if not @is_closed { mapping.set_wave(edit @map, department, count) }
}

pub fn Casefile.drag_card(edit self, drag: Drag) {
  if not @is_closed { drag.apply(edit @map, desk => desk.department) }
}

pub fn Casefile.has_guesses(self) -> Bool { @map.any(desk => not desk.pattern.is_empty()) }

// Forms are numbered from 1, in the order that they were sent.
pub fn Casefile.number_of(self, form: Form) -> Int? {
  claim (result is not none) == @sent.has(form)
  claim if result is some(number) { 1 <= number <= @sent.size and @sent[number - 1] == form }

  @sent.find(form).map(index => index + 1)
}

pub fn Casefile.has_paid_for(self, form: Form) -> Bool {
  @receipts.any(receipt => receipt.form == form)
}

pub fn Casefile.can_buy_correction(self, office: Office, form: Form) -> Bool {
  claim result
    == (not @is_closed
      and @sent.has(form)
      and stamp(office.desks, form) is not :approved
      and (every receipt in @receipts { receipt.form != form })
      and any client in office.clients {
        form.has_all(client.particulars) and @permit(office, client.particulars) is none
      })

  // Nobody pays and then gets nothing.
  claim if result { correct(office, form) is not none }

  client = office.client_of(form) else return false

  // While the client has no permit, each form that was sent with their particulars was returned.
  not @is_closed
    and @sent.has(form)
    and not @has_paid_for(form)
    and @permit(office, client.particulars) is none
}

// The clerk respects paperwork, and halves his fee for a map that explains every stamp.
pub fn Casefile.is_fee_halved(self, office: Office) -> Bool {
  claim result == every form in @sent { stamp(@map, form) == stamp(office.desks, form) }

  @sent.all(form => explains(@map, office.desks, form))
}

// Another tab may have changed the file since the player was shown a fee, so this checks again.
// It returns whether anything was bought.
pub fn Casefile.buy_correction(
  edit self,
  office: Office,
  level: Level,
  form: Form,
  shown: u8,
) -> Bool {
  spec is_halved = every sent in old @sent { stamp(old @map, sent) == stamp(office.desks, sent) }
  claim result == old @can_buy_correction(office, form)
  claim @receipts
    == if result {
      old @receipts + [Receipt { form, fee: min(fee(level, is_halved), shown) }]
    } else {
      old @receipts
    }

  claim @sent == old @sent and @map == old @map and @is_closed == old @is_closed

  // Nobody is charged more than they were shown, or once they've won.
  claim old @fees() <= @fees() <= old @fees() + shown
  claim if old @forms_to_win(office) is not none { identical(self, old self) }

  if not @can_buy_correction(office, form) { return false }
  due = fee(level, @is_fee_halved(office))
  @receipts.push(Receipt { form, fee: min(due, shown) })
  true
}
