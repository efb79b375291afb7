// The form on the counter. It shows a stamp whenever these very answers have been sent, and for
// any answers at all once the regulations have been read.
import browser
import icons { Icon }
import ../art/likeness { Likeness }
import ../art/props { Pictogram }
import ../art/stamps { LargeStamp }
import ../correction { Change }
import ../form { Answer, Field }
import ../sound
import ../visit { visit }
import ../wording
import ./clerk { ClerksNote }

pub view Application(game: visit) {
  // The stamp is keyed by this, so that it comes down again on a form that's sent twice.
  var presses = 0

  // Submit with no answers above it would make the form look complete. So until the first row is
  // clear of the foot, that stays out of sight at the form's end.
  var has_room_for_foot = false

  live number = game.file.number_of(game.counter.form)
  live verdict = game.known.stamp_of(game.counter.form)
  live change = game.known.correction_of(game.counter.form)?.change

  fn submit() {
    game.submit()
    if @verdict is some(stamp) { sound.play(stamp) }
    @presses += 1
  }

  // The margin makes a mark that has been scrolled off the top of the window count as reached.
  fn watch_room(mark: HTMLElement) {
    observer = IntersectionObserver(
      entries => for entry in entries { @has_room_for_foot = entry.is_intersecting },
      root_margin: "100000px 0px 0px",
    )
    observer.observe(mark)
  }

  <form class="paper application" aria-label="Application" on.submit={submit()}>
    <header><h2>"Application to Keep a Goose"</h2><span class="caption">"Form G-8"</span></header>
    <div class="attachment">
      <Likeness form={game.counter.form}/>
      if @verdict is some(stamp) { <LargeStamp key={@presses} stamp={stamp}/> }
    </div>
    <p class="plea">"“{wording.plea(game.counter.person.particulars)}”"</p>
    for field in Field.all {
      chosen = game.counter.form.answer(field)
      <Question
        chosen={chosen}
        is_fixed={game.counter.person.particulars.has(chosen)}
        change={@change}
        on.tick={game.counter.tick(value)}
      />
      if field is :occupation {
        <div class="room-for-foot" on.mount={watch_room(element)}></div>
      }
    }
    <div class="foot" class.pinned={@has_room_for_foot}>
      <div class="counter">
        <p class="verdict" role="status">
          match (@verdict, @number) {
            (none, _) => "Not yet submitted."
            (some(stamp), some(number)) => "No. {number}: {wording.verdict(stamp)}"
            (some(stamp), none) => "This one would be {wording.verdict(stamp)}"
          }
        </p>
        if not game.file.is_closed {
          <button id="submit-form" class="primary">"Submit form"</button>
        }
      </div>
      <ClerksNote game={game}/>
    </div>
  </form>
}

view Question(chosen: Answer, is_fixed: Bool, change: Change?, on.tick: Answer) {
  field = chosen.field

  <div class="question" class.fixed={is_fixed} role="radiogroup" aria-label={field.label}>
    <span class="caption">{field.label}</span>
    for answer in field.answers() {
      <label
        class="choice"
        class.struck={change?.from == answer}
        class.inked={change?.to == answer}
      >
        <input
          type="radio"
          name="field-{field.name}"
          checked={answer == chosen}
          disabled={is_fixed}
          on.change={on.tick(answer)}
        />
        <Pictogram answer={answer}/>
        {answer.label}
        if is_fixed and answer == chosen { <span class="padlock"><Icon name={icons.lock}/></span> }
      </label>
    }
  </div>
}
