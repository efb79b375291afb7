import json

expect Field.all.size == 8 and Field.all.all(field => field.answers().size == 3)

test "every form is listed once" {
  expect every_form().size == 6561
  expect Set.of(every_form()).size == 6561
}

test "a pattern's answers are alternatives within a field, and all needed across fields" {
  pattern: List<Answer> = [:wagon, :pond, :bucket]
  expect Form().amended([:wagon, :pond]).fits(pattern)
  expect Form().amended([:wagon, :bucket, :cake]).fits(pattern)
  expect not Form().amended([:wagon, :bathtub]).fits(pattern)
  expect not Form().amended([:castle, :pond]).fits(pattern)
}

test "a saved form is refused unless it answers each field once" {
  saved = json.encode(Form())
  expect json.try_decode<Form>(saved) == Form()
  expect json.try_decode<Form>(saved.replace("cottage", "vicar")) is none
  expect json.try_decode<Form>(`{"answers":["baker"]}`) is none
}
