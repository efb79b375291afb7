// The foot of the form, where the clerk offers a correction, and writes one that's been paid for.
import ../correction { fee }
import ../visit { visit }
import ../wording
import ./red_ink { Replacement }

pub view ClerksNote(game: visit) {
  live correction = game.known.correction_of(game.counter.form)
  live offer = game.known.offer(game.counter.form)
  live price = fee(game.address.level, game.known.is_fee_halved)

  fn press() {
    if @correction is some(bought) {
      game.counter.tick(bought.change.to)
      Window.focus("submit-form")
    } else {
      game.ask_for_correction(@price)
    }
  }

  // This is always drawn, since screen readers only announce changes to a status that they know of.
  <div class="clerk" tabindex="-1">
    <p id="clerk-says" role="status">
      if @correction is some(bought) {
        "Change " <Replacement change={bought.change}/> ", and {wording.remainder(bought.others)}."
      } else if @offer is some(offer) {
        <small>{wording.offer(offer, game.known.is_fee_halved)}</small>
      }
    </p>
    // One button both buys the change and makes it, so that it keeps the focus in between.
    if @correction is not none or @offer is some(:for_sale) {
      <button type="button" aria-describedby="clerk-says" on.click={press()}>
        if @correction is none { "Buy a correction for {@price}" } else { "Make the change" }
      </button>
    } else if @offer is none {
      <span class="caption">"For office use only"</span>
    }
  </div>
}
