// The end of a game: the real procedure, beside the player's map of it.
import fields
import extra/data_table
import ../art/corridor { Corridor }
import ../art/stamps { department_ink }
import ../form { every_form }
import ../mapping { count_explained }
import ../procedure { Desk }
import ../visit { visit }
import ../wording
import ./pattern { Pattern }
import ./permits { Permits }
import ./remedies { Remedies }

pub view Regulations(game: visit, desks: List<Desk>, walk: Int) {
  live forms = every_form()
  live explained = count_explained(game.file.map, desks, @forms)
  live outcome =
    wording.victory(game.known, game.file) else wording.defeat(game.known.clients_served, game.file)

  <section class="paper regulations" aria-label="The regulations">
    <header>
      <h2 tabindex="-1" autofocus>"The Regulations"</h2>
      <span class="caption">"Not for the public"</span>
    </header>
    <p class="outcome">{@outcome}</p>
    if game.file.has_guesses() {
      <p class="accuracy">{wording.accuracy(@explained, @forms.size)}</p>
    }
    <Corridor key={walk} desks={desks} form={game.counter.form}/>
    <p class="hint">"Change any answer on the form to see how far she gets."</p>
  </section>
}

// This is a sheet of its own so that, on a phone, the form can come straight after the corridor.
pub view SmallPrint(game: visit, desks: List<Desk>, on.try_out) {
  <section class="paper" aria-label="The small print">
    <Remedies game={game} on.try_out={on.try_out()}/>
    <Comparison desks={desks} map={game.file.map}/>
    <Permits game={game}/>
  </section>
}

data Position { at: Int }
Position is fields.Fields

view Comparison(desks: List<Desk>, map: List<Desk>) {
  live columns = [
    data_table.column("desk", "Desk", has_data: false),
    data_table.column("truth", "In fact", cell_class: "wrap", has_data: false),
    data_table.column("guess", "On your map", cell_class: "wrap", has_data: false),
  ]
  live table =
    data_table.table(List.filled_by(desks.size, at => Position { at }), row => "{row.at}", @columns)

  <data_table.Table table={@table} label="The desks in order" class="comparison">
    view cell(row, column) {
      desk = desks[row.at]
      match column {
        "desk" => <strong style.color={department_ink(desk.department)}>
          "{row.at + 1}. {desk.department.title}"
        </strong>
        "truth" => <span class="truth"><Regulation desk={desk}/></span>
        else => <Guess map={map} desk={desk}/>
      }
    }
  </data_table.Table>
}

view Guess(map: List<Desk>, desk: Desk) {
  place =
    map.find_where(guess => guess.department == desk.department and not guess.pattern.is_empty())

  <span class="guessed">
    if place is some(at) {
      "Desk {at + 1}, " <Regulation desk={map[at]}/>
    } else {
      <em>"no guess"</em>
    }
  </span>
}

view Regulation(desk: Desk) {
  "{wording.duty(desk.duty)} " <Pattern pattern={desk.pattern}/>
}
