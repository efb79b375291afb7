import ./form { Form }
import ./views/application { Application }

var draft = Form()

view Page() {
  <main><Application form={@draft} on.tick={@draft.tick(value)}/></main>
}
