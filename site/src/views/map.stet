// The player's map: a card for each desk, to fill in and put in order.
import extra/sortable { Sortable }
import ../procedure { route, stamp }
import ../visit { visit }
import ../wording
import ./desk_card { DeskCard }

pub view DeskMap(game: visit) {
  live desks = game.file.map
  live steps = route(@desks, game.counter.form)
  live explained = game.known.stamps_explained

  <section class="paper map" aria-label="Your map">
    <header><h2>"Your Map"</h2><span class="caption">"First desk on top"</span></header>
    <div class="findings">
      if game.file.has_guesses() {
        <p class="agreement" class.complete={@explained == game.file.sent.size}>
          {wording.agreement(@explained, game.file.sent.size)}
        </p>
        <p class="forecast">{wording.forecast(stamp(@desks, game.counter.form))}</p>
      } else {
        <p>"Pencil in your guesses and drag the desks into order. The ledger will check them."</p>
      }
    </div>
    <Sortable
      class="cards"
      label="Desks"
      items={@desks}
      id={desk => desk.department}
      name={desk => Text(desk.department.title)}
      by_handle_only
      on.move={game.drag_card(value)}
    >
      view row(desk) {
        at = @desks.find_where(other => other.department == desk.department) else return
        <DeskCard game={game} desk={desk} step={@steps.get(at)}/>
      }
    </Sortable>
  </section>
}
