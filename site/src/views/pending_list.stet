// The list of games that have been left half done.
import router
import storage
import widgets/dialog
import widgets/list_keys
import ../archive
import ../office { Address }
import ../pending { PendingGame, pending_games }
import ../wording

fn read_list(present: Address) -> List<PendingGame> { pending_games(archive.all_saves(), present) }

pub view PendingList(present: Address, on.close) {
  var games = read_list(present)
  live other_tabs =
    storage.watch(archive.key_prefix, on.outside_change: @games = read_list(present))

  var refused: Address? = none

  action ask_to_throw_out(address: Address) {
    skip if running

    question = "Throw out {address.title()}?"
    detail = "It leaves this list until your next move there. Your game is kept, and its link still opens it."
    if not await dialog.confirm(question, detail, "Throw it out", "Keep it", is_destructive: true) {
      return
    }

    place = @games.find_where(game => game.address == address) else 0
    @refused = if archive.throw_out(address) { none } else { address }
    @games = read_list(present)

    // The focus would go with the line, so it's given to the one that takes its place.
    if @games.is_empty() {
      Window.focus("pending-heading")
    } else {
      Window.focus_match(".pending .resume", min(place, @games.size - 1))
    }
  }

  // Tab takes two presses to a line, and there may be hundreds.
  fn move_focus(event: KeyEvent, from: Size?) {
    move = list_keys.move_for(event.key, :column) else return
    to = list_keys.item_after(move, from, @games.size, :wrap, _ => true) else return
    event.prevent_default()
    Window.focus_match(".pending .resume", to)
  }

  <dialog.Dialog class="paper pending" aria-label="Pending applications" on.close={on.close()}>
    <h2 id="pending-heading" tabindex="-1" autofocus on.keydown={move_focus(event, none)}>
      "Pending Applications"
    </h2>
    if @games.is_empty() {
      <p>"Nothing is pending elsewhere."</p>
    } else {
      <ul>
        for place, game in @games key game.address.code() {
          <li on.keydown={move_focus(event, place)}>
            <button class="resume" on.click={router.push("?office={game.address.code()}")}>
              {wording.pending(game)}
            </button>
            <button
              class="discard"
              aria-label="Throw out {game.address.title()}"
              on.click={ask_to_throw_out(game.address)}
            >
              "Throw out"
            </button>
          </li>
        }
      </ul>
    }
    if @refused is some(address) {
      <p role="alert">"{address.title()} is still here, because the browser wouldn't save."</p>
    }
    <footer><button class="primary" on.click={on.close()}>"Close"</button></footer>
  </dialog.Dialog>
}
