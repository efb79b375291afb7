// The sentences that the page builds from the game's values.
import ./form { Answer }
import ./procedure { Stamp }

pub fn verdict(number: Int, stamp: Stamp) -> Text {
  match stamp {
    :approved => "No. {number}: approved!"
    :returned(department) => "No. {number}: returned by {department.title}."
  }
}

// What an applicant says about the answers that they won't change.
pub fn plea(particulars: [Answer]) -> Text {
  if particulars.is_empty() {
    return "All I want is a goose. I will put down whatever it takes."
  }

  particulars.map(answer => Text(excuse(answer))).join(" ")
}

table excuse(answer: Answer) -> Str {
  :baker   => "I bake."
  :vicar   => "I have a calling."
  :admiral => "I have a fleet."
  :cottage => "I was born in that cottage."
  :wagon   => "The wagon is paid for."
  :castle  => "One can't just sell a castle."
  :white   => "She is white, and won't be dyed."
  :brown   => "She is brown. We've washed her."
  :slate   => "She is slate, like her mother."
  :placid  => "Nothing will rile her."
  :gloomy  => "Nothing cheers her up."
  :furious => "She hatched furious."
  :bonnet  => "The bonnet stays on."
  :top_hat => "You try taking her top hat."
  :crown   => "Her crown is hereditary."
  :pond    => "I've already dug the pond."
  :bathtub => "She has claimed the bathtub."
  :bucket  => "She loves that bucket."
  :grass   => "The vet says grass only."
  :apples  => "It's apples or nothing."
  :cake    => "Let her eat cake."
  :eggs    => "I need the eggs."
  :sentry  => "I need a sentry."
  :music   => "She has concerts booked."
}
