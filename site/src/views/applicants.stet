// The queue: the player and the three clients, as a row of tabs.
import widgets/tabs
import ../art/likeness { Goose }
import ../art/props { Pictogram, ink }
import ../clients { Client }
import ../form { Form }
import ../visit { visit }

pub view Applicants(game: visit) {
  <tabs.Tabs
    id="applicants"
    class="applicants"
    aria-label="Applicants"
    items={List.filled_by(game.applicants.size, turn => Int(turn))}
    selected={game.turn}
    on.select={game.call_applicant(value)}
  >
    view label(turn) {
      client = game.applicants[turn]
      <Applicant client={client} has_permit={game.has_permit(turn)}/>
    }
  </tabs.Tabs>
}

view Applicant(client: Client, has_permit: Bool) {
  <span class="portrait">
    if client.particulars.first() is some(occupation) {
      <Pictogram answer={occupation}/>
    } else {
      <svg
        viewBox="50 -14 70 70"
        aria-hidden="true"
        stroke={ink}
        stroke-width="2"
        stroke-linejoin="round"
      >
        <Goose form={Form()}/>
      </svg>
    }
  </span>
  <span class="who">
    <strong>{client.name}</strong>
    <small>
      if client.particulars.is_empty() {
        "Free to say anything"
      } else {
        {client.particulars.map(answer => Text(answer.label)).join(", ")}
      }
    </small>
  </span>
  if has_permit { <span class="granted">"Permit"</span> }
}
