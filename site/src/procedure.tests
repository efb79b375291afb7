import ./plain_office { plain_stamp }
import ./samples { form_with, objector, waver }

test "only the first of two objections is stamped" {
  desks = [objector(:hats, [:crown]), objector(:rations, [:cake])]
  expect stamp(desks, form_with([:crown, :cake])) == :returned(:hats)
  expect stamp(desks.reversed(), form_with([:crown, :cake])) == :returned(:rations)
  expect stamp(desks, form_with([])) == :approved
}

test "a wave carries a form past just that many desks" {
  desks = [waver(:favours, [:vicar], 1), objector(:hats, [:crown]), objector(:rations, [:cake])]
  expect stamp(desks, form_with([:crown])) == :returned(:hats)
  expect stamp(desks, form_with([:vicar, :crown])) == :approved
  expect route(desks, form_with([:vicar, :crown, :cake])) == [:waved, :skipped, :returned]
}

test "a wave doesn't undo an earlier objection" {
  desks = [objector(:hats, [:crown]), waver(:favours, [:vicar], 5)]
  expect route(desks, form_with([:vicar, :crown])) == [:returned]
  expect route(desks, form_with([:vicar])) == [:passed, :waved]
}

test "a desk that's skipped can't wave" {
  desks = [waver(:favours, [:vicar], 1), waver(:loopholes, [:cake], 1), objector(:hats, [:crown])]
  expect stamp(desks, form_with([:cake, :crown])) == :approved
  expect stamp(desks, form_with([:vicar, :cake, :crown])) == :returned(:hats)
}

expect stamp([], form_with([])) == :approved
expect stamp([objector(:hats, [])], form_with([])) == :approved

// The claims are worded in terms of `is_waved_past`, so this would notice a slip in both.
test "the stamp is the one that a plain walk down the corridor gives" (
  desks: List<Desk>,
  answers: List<Answer>,
) {
  form = form_with(answers)
  expect stamp(desks, form) == plain_stamp(desks, form)
}
