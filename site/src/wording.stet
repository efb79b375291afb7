// The sentences that the page builds from the game's values.
import ./casefile { Casefile }
import ./disclosure { Disclosure, Offer }
import ./form { Answer }
import ./pending { PendingGame }
import ./procedure { Duty, Stamp, Step }
import ./saves { Loss }

pub fn verdict(stamp: Stamp) -> Text {
  if stamp is :returned(department) { "returned by {department.title}." } else { "approved!" }
}

pub fn forecast(stamp: Stamp) -> Text {
  match stamp {
    :approved => "It says this form gets through."
    :returned(department) => "It says {department.title} returns this form."
  }
}

pub fn agreement(explained: Int, sent: Int) -> Text {
  if sent == 0 { return "There are no stamps to check it by yet." }
  "It explains {explained} of {sent.with_noun("stamp", "stamps")}."
}

pub table offer(made: Offer, is_halved: Bool) -> Str {
  :clients_only | _     => "The clerk only corrects clients' forms."
  :for_sale     | false => "The fee is halved if your map explains every stamp."
  :for_sale     | true  => "Your map explains every stamp, so that's half price."
}

// This ends the clerk's sentence, which begins "Change Pond to Bathtub, and".
pub fn remainder(others: Int) -> Text {
  if others == 0 {
    "it will be approved"
  } else {
    others.with_noun("other answer", "other answers")
  }
}

fn corrections(file: Casefile) -> Text { file.receipts.size.with_noun("correction", "corrections") }

pub fn account(file: Casefile) -> Text { "{corrections(file)}, fees of {file.fees()}" }

// This is none until the game is won. As a heading, a win with no corrections has no full stop.
pub fn victory(known: Disclosure, file: Casefile, is_heading: Bool = false) -> Text? {
  won = "Three permits in {try known.forms_to_win} forms"
  if file.receipts.is_empty() {
    return if is_heading { won } else { "{won}." }
  }

  "{won}, with {corrections(file)}. Score: {try known.score}."
}

pub fn defeat(permits: Int, file: Casefile) -> Text {
  forms = file.sent.size.with_noun("form", "forms")
  spent = if file.receipts.is_empty() { forms } else { "{forms} and {corrections(file)}" }
  "You gave up with {permits.with_noun("permit", "permits")} out of 3, after {spent}."
}

pub fn accuracy(explained: Int, possible: Int) -> Text {
  if explained == possible {
    return "Your map gives the right stamp for all {possible.with_commas()} possible forms. You now understand this office better than anyone who works in it."
  }

  "Your map gives the right stamp for {explained.with_commas()} of the {possible.with_commas()} possible forms."
}

pub fn pending(game: PendingGame) -> Text {
  forms = if game.forms_sent == 0 { "no forms" } else { game.forms_sent.with_noun("form", "forms") }
  "{game.address.title()}, {forms} sent"
}

pub table loss(lost: Loss) -> Str {
  :map          => "Your map of this office couldn't be read, so you have a blank one. Your forms are safe."
  :current_save => "Your latest file at this office couldn't be read, so an earlier copy has been opened."
  :whole_file   => "Your file at this office couldn't be read, so a new one has been opened."
}

pub const not_saved = "Your latest moves aren't saved, because the browser wouldn't store them. Reloading or leaving this office will lose them."

pub table duty(of: Duty) -> Text {
  :objects           => "objects to"
  :waves_past(1)     => "waves past the next desk for"
  :waves_past(count) => "waves past the next {count} desks for"
}

pub table step(taken: Step) -> Str {
  :passed   => "passes"
  :waved    => "waves"
  :skipped  => "skipped"
  :returned => "objects"
}

// What an applicant says about the answers that they won't change.
pub fn plea(particulars: [Answer]) -> Text {
  if particulars.is_empty() {
    return "All I want is a goose permit. And one for each of my three clients."
  }

  particulars.map(answer => Text(excuse(answer))).join(" ")
}

table excuse(answer: Answer) -> Str {
  :baker   => "I bake."
  :vicar   => "I have a calling."
  :admiral => "I have a fleet."
  :cottage => "I was born in that cottage."
  :wagon   => "The wagon is paid for."
  :castle  => "One can't just sell a castle."
  :white   => "She is white, and won't be dyed."
  :brown   => "She is brown. We've washed her."
  :slate   => "She is slate, like her mother."
  :placid  => "Nothing will rile her."
  :gloomy  => "Nothing cheers her up."
  :furious => "She hatched furious."
  :bonnet  => "The bonnet stays on."
  :top_hat => "You try taking her top hat."
  :crown   => "Her crown is hereditary."
  :pond    => "I've already dug the pond."
  :bathtub => "She has claimed the bathtub."
  :bucket  => "She loves that bucket."
  :grass   => "The vet says grass only."
  :apples  => "It's apples or nothing."
  :cake    => "Let her eat cake."
  :eggs    => "I need the eggs."
  :sentry  => "I need a sentry."
  :music   => "She has concerts booked."
}
