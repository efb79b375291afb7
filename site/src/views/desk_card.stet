// One desk on the player's map. `step` is what the map says would happen here to the current form.
import icons { Icon }
import widgets/floating
import widgets/menus
import ../art/props { Pictogram }
import ../art/stamps { department_ink }
import ../form { Field }
import ../procedure { Desk, Step }
import ../visit { visit }
import ../wording
import ./pattern { Pattern }

const wave_lengths: List<u8> = [1, 2, 3]

pub view DeskCard(game: visit, desk: Desk, step: Step?) {
  department = desk.department

  <div
    class="desk desk-{department.name}"
    class.skipped={step is some(:skipped)}
    style.border-color={department_ink(department)}
  >
    <div class="heading">
      <strong style.color={department_ink(department)}>{department.title}</strong>
      if department.field is some(field) { <small>"reads {field.label}"</small> }
      if desk.duty is :waves_past(count) {
        <select
          aria-label="How far {department.title} waves"
          value={count}
          on.change={game.set_wave(department, value)}
        >
          for length in wave_lengths {
            <option value="{length}">"waves past {length}"</option>
          }
        </select>
      }
      if step is some(taken) and taken is not :passed {
        <span class="step {taken.name}">{wording.step(taken)}</span>
      }
      <Pencil game={game} desk={desk}/>
    </div>
    <p class="guess">
      if desk.pattern.is_empty() {
        <span class="unknown">
          if desk.duty is :objects { "Objects to what?" } else { "Waves whom?" }
        </span>
      } else {
        <Pattern pattern={desk.pattern}/>
      }
    </p>
  </div>
}

// The sheet hangs from the card's heading, so that it stays still while the guess below it grows.
view Pencil(game: visit, desk: Desk) {
  title = desk.department.title

  <menus.Popover
    class="plain pencil"
    aria-label="Notes on {title}"
    popup_label="Your guess for {title}"
    popup_class="guess-sheet"
    placement={floating.Placement { align: :end }}
  >
    view label() { <Icon name={icons.pencil}/> }
    <GuessSheet game={game} desk={desk}/>
  </menus.Popover>
}

view GuessSheet(game: visit, desk: Desk) {
  <p class="prompt"><strong>{desk.department.title}</strong>" {wording.duty(desk.duty)}:"</p>
  for field in Field.all {
    <div
      class="question compact"
      class.own={desk.department.field == field}
      role="group"
      aria-label={field.label}
    >
      <span class="caption">{field.label}</span>
      for answer in field.answers() {
        <label class="choice">
          <input
            type="checkbox"
            checked={desk.pattern.has(answer)}
            on.change={game.mark_answer(desk.department, answer, checked)}
          />
          <Pictogram answer={answer}/>
          {answer.label}
        </label>
      }
    </div>
  }
  <div class="closing">
    <small>"It acts on a form that has a circled answer in every row that you mark."</small>
    <button class="small" on.click={menus.close_popover()}>"Done"</button>
  </div>
}
