// The form on the counter. It shows a stamp whenever these very answers have been sent, and for
// any answers at all once the regulations have been read.
import icons { Icon }
import ../art/likeness { Likeness }
import ../art/props { Pictogram }
import ../art/stamps { LargeStamp }
import ../correction { Change }
import ../form { Field }
import ../sound
import ../visit { visit }
import ../wording
import ./clerk { ClerksNote }
import ./pinned_foot { RowsWithFoot }

pub view Application(game: visit) {
  // The stamp is keyed by this, so that it comes down again on a form that's sent twice.
  var presses = 0

  live number = game.file.number_of(game.counter.form)
  live verdict = game.known.stamp_of(game.counter.form)
  live change = game.known.correction_of(game.counter.form)?.change

  fn submit() {
    game.submit()
    if @verdict is some(stamp) { sound.play(stamp) }
    @presses += 1
  }

  <form class="paper application" aria-label="Application" on.submit={submit()}>
    <header><h2>"Application to Keep a Goose"</h2><span class="caption">"Form G-8"</span></header>
    <div class="attachment">
      <Likeness form={game.counter.form}/>
      if @verdict is some(stamp) { <LargeStamp key={@presses} stamp={stamp}/> }
    </div>
    <p class="plea">"“{wording.plea(game.counter.person.particulars)}”"</p>
    <RowsWithFoot should_pin={not game.file.is_closed}>
      view first_row() {
        <Question game={game} field={Field.all[0]} change={@change}/>
      }
      view other_rows() {
        for field in Field.all[1..] { <Question game={game} field={field} change={@change}/> }
      }
      view foot() {
        <div class="counter">
          <p class="verdict" role="status">
            match (@verdict, @number) {
              (none, _) => "Not yet submitted."
              (some(stamp), some(number)) => "No. {number}: {wording.verdict(stamp)}"
              (some(stamp), none) => "This one would be {wording.verdict(stamp)}"
            }
          </p>
          if not game.file.is_closed {
            <button id="submit-form" class="primary">"Submit form"</button>
          }
        </div>
        <ClerksNote game={game}/>
      }
    </RowsWithFoot>
  </form>
}

view Question(game: visit, field: Field, change: Change?) {
  live chosen = game.counter.form.answer(field)
  live is_fixed = game.counter.person.particulars.has(@chosen)

  <div class="question" class.fixed={@is_fixed} role="radiogroup" aria-label={field.label}>
    <span class="caption">{field.label}</span>
    for answer in field.answers() {
      <label
        class="choice"
        class.struck={change?.from == answer}
        class.inked={change?.to == answer}
      >
        <input
          type="radio"
          name="field-{field.name}"
          checked={answer == @chosen}
          disabled={@is_fixed}
          on.change={game.counter.tick(answer)}
        />
        <Pictogram answer={answer}/>
        {answer.label}
        if @is_fixed and answer == @chosen {
          <span class="padlock"><Icon name={icons.lock}/></span>
        }
      </label>
    }
  </div>
}
