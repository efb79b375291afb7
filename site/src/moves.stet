// The moves of a game, as values. Those that the browser wouldn't save are kept, so that they can
// be made again on whatever another tab saves meanwhile.
import ./casefile { Casefile }
import ./staffing { Level }
import ./form { Answer, Form }
import ./mapping { Drag }
import ./office { Office }
import ./procedure { Department }

pub type Move =
  | submit(Form)
  | buy_correction(level: Level, form: Form, shown: u8)
  | close
  | mark_answer(department: Department, answer: Answer, is_marked: Bool)
  | set_wave(department: Department, count: u8)
  | drag_card(Drag)

pub fn after_moves(saved: Casefile, moves: [Move], office: Office) -> Casefile {
  // No saved form is lost or renumbered.
  claim result.sent.size >= saved.sent.size and result.sent[..saved.sent.size] == saved.sent

  // Nor is one that's waiting to be saved, unless the regulations were read before it was sent.
  claim every at in 0..moves.size {
    if moves[at] is :submit(form) and not saved.is_closed and not moves[..at].has(:close) {
      result.sent.has(form)
    }
  }

  var file = saved
  for move in moves {
    match move {
      :submit(form) => file.submit(form)
      :buy_correction(level, form, shown) => _ = file.buy_correction(office, level, form, shown)
      :close => file.close()
      :mark_answer(department, answer, is_marked) => file.mark_answer(department, answer, is_marked)
      :set_wave(department, count) => file.set_wave(department, count)
      :drag_card(drag) => file.drag_card(drag)
    }
  }

  file
}
