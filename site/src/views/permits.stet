// The clients' permits, and the moment when the last of them is granted.
import widgets/dialog
import ../art/likeness { Likeness }
import ../form { Form }
import ../queue { all_clients }
import ../visit { visit }
import ../wording

pub view Celebration(game: visit, on.close) {
  victory = wording.victory(game.known, game.file, is_heading: true) else return

  <dialog.Dialog class="paper celebration" aria-label="All permits granted" on.close={on.close()}>
    <h2 tabindex="-1" autofocus>{victory}</h2>
    <p>"The office regrets that it has run out of objections."</p>
    <Permits game={game}/>
    <footer>
      <button on.click={on.close()}>"Finish my map first"</button>
      <button class="primary" on.click={game.read_regulations()}>"Read the regulations"</button>
    </footer>
  </dialog.Dialog>
}

pub view Permits(game: visit) {
  <ul class="permits">
    for place, client in all_clients key place {
      form = game.known.permit_of(client) else continue
      number = game.file.number_of(form) else continue
      <Permit name={game.known.person(client).name} form={form} number={number}/>
    }
  </ul>
}

view Permit(name: Str, form: Form, number: Int) {
  <li class="permit">
    <span class="caption">"Permit No. {number}"</span>
    <Likeness form={form}/>
    <p><strong>{name}</strong>" may keep a goose."</p>
    <svg class="seal" viewBox="0 0 40 56" aria-hidden="true">
      <path d="M12 28L6 54l9-5 5 5 5-5 9 5-6-26z" fill="#2f5596"/>
      <circle
        cx="20"
        cy="20"
        r="16"
        fill="#b02e26"
        stroke="#b02e26"
        stroke-width="5"
        stroke-dasharray="3 2.03"
      />
      <path d="M13 20l5 6 9-12" fill="none" stroke="#faf3e1" stroke-width="3"/>
    </svg>
  </li>
}
