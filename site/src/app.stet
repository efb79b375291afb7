import widgets/tabs
import widgets/toasts
import widgets/tooltips
import ./office { Address }
import ./views/applicants { Applicants }
import ./views/application { Application }
import ./views/ledger { Ledger }
import ./views/map { DeskMap }
import ./views/permits { Celebration }
import ./visit

// Most of this office's regulations read a single field, which makes it a kind one to learn on.
const first_office = Address { level: :parish, number: 2 }

view Page() {
  <div class="page light">
    <Game address={first_office}/>
    <toasts.ToastList/>
    <tooltips.Tooltips/>
  </div>
}

view Game(address: Address) {
  live game = visit.visit(address)

  <header class="masthead"><h1>"Returned " <em>"With Corrections"</em></h1></header>
  <main>
    <Applicants game={@game}/>
    <div class="papers">
      <tabs.Panel id="applicants" class="form-panel"><Application game={@game}/></tabs.Panel>
      <Ledger game={@game}/>
      <DeskMap game={@game}/>
    </div>
  </main>
  if @game.is_celebrating { <Celebration game={@game}/> }
}
