// The form on the counter.
import ../art/likeness { Likeness }
import ../art/props { Pictogram }
import ../form { Answer, Field, Form }

pub view Application(form: Form, on.tick: Answer) {
  <form class="paper application" aria-label="Application">
    <header><h2>"Application to Keep a Goose"</h2><span class="caption">"Form G-8"</span></header>
    <div class="attachment"><Likeness form={form}/></div>
    for field in Field.all {
      <Question field={field} chosen={form.answer(field)} on.tick={on.tick(value)}/>
    }
  </form>
}

view Question(field: Field, chosen: Answer, on.tick: Answer) {
  <div class="question" role="radiogroup" aria-label={field.label}>
    <span class="caption">{field.label}</span>
    for answer in field.answers() {
      <label class="choice">
        <input
          type="radio"
          name="field-{field.name}"
          checked={answer == chosen}
          on.change={on.tick(answer)}
        />
        <Pictogram answer={answer}/>
        {answer.label}
      </label>
    }
  </div>
}
