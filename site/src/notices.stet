// The toasts that tell of one office's game. They all go when the player leaves that office.
import widgets/toasts
import ./saves { Loss }
import ./wording

pub helper notice_board(loss: Loss?, unsaved_moves: Int) {
  // A remark mustn't be seen at another office. Only a toast that has a button can be taken down,
  // which happens when the code that's showing it is stopped.
  pub action remark(text: Text, kind: toasts.Kind) {
    restart if running for text

    _ = await toasts.show_with_button(text, "Noted", kind: kind, duration: 5s)
  }

  task withdraw_remarks_on_leaving {
    on_exit(() => remark.stop())
    await until false
  }

  task report_loss {
    restart on loss

    lost = loss else return
    _ = await toasts.show_with_button(wording.loss(lost), "Noted", kind: :warning, duration: 0s)
  }

  // Each move that isn't saved takes down the last one's warning, and puts up its own.
  task report_unsaved_moves {
    run while unsaved_moves > 0
    restart on unsaved_moves

    _ = await toasts.show_with_button(wording.not_saved, "Noted", kind: :warning, duration: 0s)
  }
}
