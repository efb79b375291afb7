import icons { Icon }
import widgets/dialog
import widgets/tabs
import widgets/toasts
import widgets/tooltips
import ./office { Address }
import ./views/applicants { Applicants }
import ./views/application { Application }
import ./views/ledger { Ledger }
import ./views/map { DeskMap }
import ./views/permits { Celebration }
import ./views/regulations { Regulations, SmallPrint }
import ./visit
import ./wording

// Most of this office's regulations read a single field, which makes it a kind one to learn on.
const first_office = Address { level: :parish, number: 2 }

view Page() {
  <div class="page light">
    <Game address={first_office}/>
    <dialog.ConfirmDialog/>
    <toasts.ToastList/>
    <tooltips.Tooltips/>
  </div>
}

view Game(address: Address) {
  live game = visit.visit(address)

  fn give_up() {
    detail = "You'll see the secret regulations, and this office will take no more forms."
    if await dialog.confirm(
      "Give up here?",
      detail: detail,
      accept: "Show me",
      decline: "Keep trying",
    ) {
      @game.read_regulations()
    }
  }

  <header class="masthead">
    <h1>"Returned " <em>"With Corrections"</em></h1>
    <nav aria-label="Game">
      if not @game.file.is_closed and @game.forms_to_win is none {
        <button on.click={await give_up()}><Icon name={icons.flag}/>"Give up"</button>
      }
    </nav>
  </header>
  if @game.file.is_closed { <Debrief game={@game}/> } else { <Counter game={@game}/> }
  if @game.is_celebrating { <Celebration game={@game}/> }
}

view Counter(game: visit.visit) {
  <main>
    <Applicants game={game}/>
    if game.forms_to_win is some(forms) and not game.is_celebrating {
      <p class="paper won">
        <span>
          <strong>"{wording.victory(forms)}. "</strong>
          "Any more are free, if you want to perfect your map."
        </span>
        <button class="primary" on.click={game.read_regulations()}>"Read the regulations"</button>
      </p>
    }
    <div class="papers">
      <tabs.Panel id="applicants" class="form-panel"><Application game={game}/></tabs.Panel>
      <Ledger game={game}/>
      <DeskMap game={game}/>
    </div>
  </main>
}

view Debrief(game: visit.visit) {
  <main class="debrief">
    <Regulations game={game}/>
    <div class="form-panel"><Application game={game}/></div>
    <SmallPrint game={game}/>
  </main>
}
