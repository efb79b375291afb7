// Every form that has been sent, one to a row, so that they can be compared.
import fields
import icons { Icon }
import extra/data_table
import ../art/props { Pictogram }
import ../art/stamps { SmallStamp }
import ../form { Field, Form }
import ../procedure { Stamp, stamp }
import ../visit { visit }
import ../wording
import ./guidance { Guidance }
import ./red_ink { Replacement }

// These are what the table sorts and filters by. The cells look up the rest by the form's number.
data Entry { number: Int, stamp: Text }
Entry is fields.Fields

fn ledger_columns() -> List<data_table.Column> {
  [data_table.column("number", "No.")]
    + Field.all.map(field => data_table.column(field.name, field.label, has_data: false))
    + [
      data_table.column("stamp", "Stamp", filter: true),
      data_table.column("map", "Your map", has_data: false),
    ]
}

pub view Ledger(game: visit) {
  live entries = List.filled_by(game.known.stamps.size, index => Entry {
    number: index + 1,
    stamp: game.known.stamps[index].title(),
  })

  live table = data_table.table(
    @entries,
    entry => "{entry.number}",
    ledger_columns(),
    default_sort: "-number",
    is_paged: false,
  )

  <section class="paper ledger" aria-label="Ledger">
    if @entries.is_empty() {
      <header><h2>"Notes for Applicants"</h2><span class="caption">"Leaflet 1"</span></header>
      <Guidance/>
    } else {
      <header>
        <h2>"Ledger"</h2>
        <div class="tally">
          <span class="caption total">"{@entries.size.with_noun("form", "forms")} sent"</span>
          if not game.file.receipts.is_empty() {
            <span class="caption fees">{wording.account(game.file)}</span>
          }
        </div>
        <data_table.Filter table={@table} field="stamp"/>
      </header>
      <data_table.Table table={@table} label="Forms sent" cards={false} class="entries">
        view cell(entry, column) {
          form = game.file.sent.get(entry.number - 1) else return
          given = game.known.stamps.get(entry.number - 1) else return
          <Cell game={game} number={entry.number} form={form} given={given} column={column}/>
        }
      </data_table.Table>
      <p class="footnote">
        "Shaded answers differ from your form. Press a number to copy its row."
      </p>
    }
  </section>
}

view Cell(game: visit, number: Int, form: Form, given: Stamp, column: Str) {
  correction = game.known.correction_of(form)

  if Field.from_name(column) is some(field) {
    answer = form.answer(field)
    <span
      class="answer"
      class.differs={not game.counter.form.has(answer)}
      class.corrected={correction?.change.from == answer}
      role="img"
      aria-label={answer.label}
      data-tip={answer.label}
    >
      <Pictogram answer={answer}/>
    </span>
  } else if column == "number" {
    <button
      class="copy"
      class.current={form == game.counter.form}
      aria-label="Copy form {number}"
      on.click={game.counter.copy_form(form)}
    >
      "{number}"
    </button>
  } else if column == "stamp" {
    <SmallStamp stamp={given}/>
    if correction is some(bought) {
      <small class="correction">
        <Replacement change={bought.change}/>
        if bought.others > 0 { ", and {bought.others} more" }
      </small>
    }
  } else if game.file.has_guesses() {
    <MapCheck guessed={stamp(game.file.map, form)} given={given}/>
  }
}

view MapCheck(guessed: Stamp, given: Stamp) {
  agrees = guessed == given
  remark = if agrees { "Your map agrees" } else { "Your map says {guessed.title()}" }

  <span class="check" class.disagrees={not agrees} role="img" aria-label={remark} data-tip={remark}>
    <Icon name={if agrees { icons.check } else { icons.x }}/>
  </span>
}
