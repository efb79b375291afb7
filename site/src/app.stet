import router
import storage
import widgets/dialog
import widgets/tabs
import widgets/toasts
import widgets/tooltips
import ./staffing { Level }
import ./office { Address, Office }
import ./procedure { Desk }
import ./views/applicants { Applicants }
import ./views/application { Application }
import ./views/ledger { Ledger }
import ./views/map { DeskMap }
import ./views/masthead { Masthead, go_to_another }
import ./views/permits { Celebration }
import ./views/regulations { Regulations, SmallPrint }
import ./views/waiting_room { WaitingRoom }
import ./visit { SealedOffice }
import ./wording
import ./archive
import ./casefile

// No view can learn the regulations by generating the office for itself.
claim never uses Office.at except [visit.secret_office]
claim never uses staffing.propose_desks except [visit.secret_office]

// A plain toast stays up at the next office, so it mustn't tell of a game.
claim never uses toasts.show except [keep_address, masthead.copy_link]

// A game is only thrown out once the player has confirmed it.
claim before archive.throw_out(_) { dialog.confirm returned true }
claim never uses casefile.Casefile.unlist except [archive.throw_out]

// Most of this office's objections read a single field, which makes it a kind one to learn on.
const first_office = Address { level: :parish, number: 2 }

live last_visited = storage.slot("last-office", first_office.code(), shows_notice: false)
live requested = Address.parse(router.query("office") else "")

// The address always comes to name the office, so that each tab keeps its own and Back works.
task keep_address {
  restart on router.url

  if @requested is not none { return }

  fallback = Address.parse(@last_visited.value) else first_office
  if router.query("office") is not none {
    toasts.show("There is no such office. You have been referred to {fallback.title()}.")
  }

  router.replace("?office={fallback.code()}")
}

view Page() {
  <div class="page light">
    if @requested is some(address) { <Arrival key={address.code()} address={address}/> }
    <dialog.ConfirmDialog/>
    <toasts.ToastList/>
    <tooltips.Tooltips/>
  </div>
}

// The task stops when this view goes, so nothing comes of an office that's left while it opens.
view Arrival(address: Address) {
  var opened: SealedOffice? = none
  var has_failed = false

  task open {
    run while not @has_failed

    @opened = await visit.open_office(address)
    if @opened is none { @has_failed = true } else { @last_visited.set(address.code()) }
  }

  if @opened is some(office) {
    <Game office={office}/>
  } else {
    <WaitingRoom address={address} has_failed={@has_failed} on.retry={@has_failed = false}/>
  }
}

view Game(office: SealedOffice) {
  var has_just_won = false
  live game = visit.visit(office, on.win: @has_just_won = true)

  // Another tab can end the celebration, as it does by reading the regulations.
  live is_celebrating =
    @has_just_won and @game.known.forms_to_win is not none and not @game.file.is_closed

  <Masthead game={@game}/>
  if @game.known.regulations is some(desks) {
    <Debrief game={@game} desks={desks}/>
  } else {
    <Workspace game={@game} is_celebrating={@is_celebrating}/>
  }
  if @is_celebrating {
    <Celebration game={@game} on.close={@has_just_won = false}/>
  }
}

view Workspace(game: visit.visit, is_celebrating: Bool) {
  <main>
    <Applicants game={game}/>
    if wording.victory(game.known, game.file) is some(victory) and not is_celebrating {
      <p class="paper won">
        <span>
          <strong>"{victory} "</strong>
          "Any more are free, if you want to perfect your map."
        </span>
        <button class="primary" on.click={game.read_regulations()}>"Read the regulations"</button>
      </p>
    }
    <div class="papers">
      <tabs.Panel id="applicants" class="form-panel"><Application game={game}/></tabs.Panel>
      <Ledger game={game}/>
      <DeskMap game={game}/>
    </div>
  </main>
}

view Debrief(game: visit.visit, desks: List<Desk>) {
  // The corridor is keyed by this, so that each client's goose sets out from the first door.
  var walk = 0

  <main class="debrief">
    <Regulations game={game} desks={desks} walk={@walk}/>
    <div class="form-panel">
      <Application game={game}/>
      <div class="paper onward">
        <span>"Other geese are waiting. Apply to a new…"</span>
        for level in Level.all {
          <button class="primary" on.click={go_to_another(level, game.address)}>
            {level.title}
          </button>
        }
      </div>
    </div>
    <SmallPrint game={game} desks={desks} on.try_out={@walk += 1}/>
  </main>
}
