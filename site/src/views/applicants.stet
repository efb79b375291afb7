// The queue: the player and the three clients, as a row of tabs.
import widgets/tabs
import ../art/likeness { Goose }
import ../art/props { Pictogram, ink }
import ../clients { Client }
import ../form { Form }
import ../queue { all_applicants }
import ../visit { visit }

pub view Applicants(game: visit) {
  <tabs.Tabs
    id="applicants"
    class="applicants"
    aria-label="Applicants"
    items={all_applicants}
    selected={game.counter.called}
    on.select={game.counter.call(value)}
  >
    view label(applicant) {
      has_permit = game.known.permit_of(applicant) is not none
      <Person client={game.known.person(applicant)} has_permit={has_permit}/>
    }
  </tabs.Tabs>
}

view Person(client: Client, has_permit: Bool) {
  <span class="portrait">
    if client.particulars.first() is some(occupation) {
      <Pictogram answer={occupation}/>
    } else {
      <svg
        viewBox="50 -14 70 70"
        aria-hidden="true"
        stroke={ink}
        stroke-width="2"
        stroke-linejoin="round"
      >
        <Goose form={Form()}/>
      </svg>
    }
  </span>
  <span class="who">
    <strong>{client.name}</strong>
    <small>
      if client.particulars.is_empty() {
        "Free to say anything"
      } else {
        {client.particulars.map(answer => Text(answer.label)).join(", ")}
      }
    </small>
  </span>
  if has_permit { <span class="granted">"Permit"</span> }
}
