// The title, and the buttons that aren't part of the puzzle.
import browser
import icons { Icon }
import router
import widgets/dialog
import widgets/menus
import widgets/toasts
import ../archive { played_offices }
import ../staffing { Level }
import ../office { Address, new_offices }
import ../sound
import ../visit { visit }
import ./guidance { Guidance }
import ./pending_list { PendingList }

table difficulty(level: Level) -> Str {
  :parish   => "tiresome"
  :town     => "obstructive"
  :ministry => "Kafkaesque"
}

pub view Banner(children: view()) {
  <header class="masthead"><h1>"Returned " <em>"With Corrections"</em></h1>children()</header>
}

pub view Masthead(game: visit) {
  var shows_help = false
  var shows_pending = false

  fn give_up() {
    detail = "You'll see the secret regulations, and this office will take no more forms."
    is_sure = await dialog.confirm("Give up here?", detail, "Show me", "Keep trying")
    if is_sure { game.read_regulations() }
  }

  <Banner>
    <nav aria-label="Game">
      <menus.Menu class="tool office">
        view label() {
          <Icon name={icons.landmark}/>{game.address.title()}<Icon name={icons.chevron_down}/>
        }
        for level in Level.all {
          <menus.MenuItem on.click={go_to_another(level, game.address)}>
            "New {level.title} ({difficulty(level)})"
          </menus.MenuItem>
        }
        <menus.MenuItem on.click={@shows_pending = true}>"Pending applications"</menus.MenuItem>
        <menus.MenuItem on.click={copy_link()}>"Copy a link to this office"</menus.MenuItem>
      </menus.Menu>
      <button class="tool" aria-label="How to play" on.click={@shows_help = true}>
        <Icon name={icons.book_open}/><span class="wide-only">"How to play"</span>
      </button>
      if not game.file.is_closed and game.known.forms_to_win is none {
        <button class="tool" aria-label="Give up" on.click={await give_up()}>
          <Icon name={icons.flag}/><span class="wide-only">"Give up"</span>
        </button>
      }
      <button
        class="tool"
        aria-label={if sound.is_on { "Mute" } else { "Unmute" }}
        on.click={sound.toggle()}
      >
        <Icon name={if sound.is_on { icons.volume_2 } else { icons.volume_x }}/>
      </button>
    </nav>
  </Banner>
  if @shows_pending {
    <PendingList present={game.address} on.close={@shows_pending = false}/>
  }
  if @shows_help {
    <dialog.Dialog class="paper" aria-label="Notes for applicants" on.close={@shows_help = false}>
      <h2 tabindex="-1" autofocus>"Notes for Applicants"</h2>
      <Guidance/>
      <footer><button class="primary" on.click={@shows_help = false}>"Understood"</button></footer>
    </dialog.Dialog>
  }
}

pub fn go_to_another(level: Level, present: Address) {
  offered = new_offices(level, present, played_offices())
  router.push("?office={offered[Random.below(offered.size)].code()}")
}

action copy_link() {
  skip if running

  if await Clipboard.write(window.location.href) {
    toasts.show("Link copied. Whoever opens it gets the same desks and clients.")
  } else {
    toasts.show("The link couldn't be copied, but it's in the address bar.", kind: :warning)
  }
}
