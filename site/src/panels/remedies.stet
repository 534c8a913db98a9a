// Buttons that change the design so that everything fits.
import ../rules/advice
import ../rules/design { Design }
import ../state
import ../words { in_rpm, people }

live offers = advice.remedies(state.wanted)

pub view Remedies() {
  if @offers.is_empty() { return }

  <div class="remedies">
    <small>"To fit every room that you chose:"</small>
    for at, offer in @offers key at {
      <button class="small" on.click={state.adopt(offer)}>{describe(state.wanted, offer)}</button>
    }
  </div>
}

fn describe(now: Design, offer: Design) -> Text {
  if offer.population != now.population { return "Take only {people(offer.population)}" }
  if offer.radius == now.radius { return "Spin at {in_rpm(offer.spin)}" }

  resize = "{if offer.radius > now.radius { "Widen" } else { "Shrink" }} to {offer.radius} m"
  if offer.spin == now.spin { resize } else { "{resize} and spin at {in_rpm(offer.spin)}" }
}
