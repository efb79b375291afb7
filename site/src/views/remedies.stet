// What each client who has no permit should have sent, for a player who has given up.
import ../art/props { Pictogram }
import ../disclosure { Remedy }
import ../visit { visit }
import ./red_ink { Replacement }

pub view Remedies(game: visit, on.try_out) {
  fn try_out(remedy: Remedy) {
    game.counter.copy_form(remedy.form)
    on.try_out()
    Window.scroll_into_view("corridor-frame")
  }

  for remedy in game.known.remedies key remedy.name {
    <div class="remedy">
      <h3>"What {remedy.name} should have sent"</h3>
      <ul>
        for answer in remedy.form.answers {
          <li>
            <Pictogram answer={answer}/>
            if remedy.changes.first_where(change => change.to == answer) is some(change) {
              <span><Replacement change={change}/></span>
            } else {
              {answer.label}
            }
          </li>
        }
      </ul>
      <button on.click={try_out(remedy)}>"Put {remedy.name}'s form on the counter"</button>
    </div>
  }
}
