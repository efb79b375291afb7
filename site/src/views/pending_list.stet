// The list of games that have been left half done.
import router
import storage
import widgets/dialog
import ../archive
import ../office { Address }
import ../pending { PendingGame, pending_games }
import ../wording

fn read_list(present: Address) -> List<PendingGame> { pending_games(archive.all_saves(), present) }

pub view PendingList(present: Address, on.close) {
  var games = read_list(present)
  live other_tabs =
    storage.watch(archive.key_prefix, on.outside_change: @games = read_list(present))

  <dialog.Dialog class="paper pending" aria-label="Pending applications" on.close={on.close()}>
    <h2 tabindex="-1" autofocus>"Pending Applications"</h2>
    if @games.is_empty() {
      <p>"Nothing is pending elsewhere."</p>
    } else {
      <ul>
        for game in @games key game.address.code() {
          <li>
            <button class="resume" on.click={router.push("?office={game.address.code()}")}>
              {wording.pending(game)}
            </button>
          </li>
        }
      </ul>
    }
    <footer><button class="primary" on.click={on.close()}>"Close"</button></footer>
  </dialog.Dialog>
}
