// The three numbers that shape the station. Each has a slider, and a field for an exact value.
import browser
import ../rules/design { largest_radius, most_people, smallest_radius }
import ../rules/gravity { Spin, fastest_spin, seconds_a_turn, turns_a_minute }
import ../state
import ../words { in_g, in_rpm }
import ./entries { PopulationEntry, RadiusEntry, SpinEntry, refuse_with }

pub view Dials() {
  // A number counts as it's typed. If it waited for the field to be left, the page would shift
  // under the next click. A tied var goes back to what it had before the edit while the text isn't
  // valid.
  var population = PopulationEntry { population: state.wanted.population }
  var radius = RadiusEntry { radius: state.wanted.radius }
  var spin = SpinEntry { spin: state.wanted.spin }

  task follow_design {
    restart on state.wanted

    @population = PopulationEntry { population: state.wanted.population }
    @radius = RadiusEntry { radius: state.wanted.radius }
    @spin = SpinEntry { spin: state.wanted.spin }
  }

  wanted = state.wanted

  <div class="dial">
    <label for="population">"Population"</label>
    <input
      id="population"
      type="number"
      min="1"
      max={most_people}
      value={edit @population}
      on.input={state.set_population(@population.population)}
      on.mount={refuse_with(element, entries.population_limits)}
    />
    <span class="muted">"people"</span>
    <input
      type="range"
      aria-label="Population slider"
      min="1"
      max={most_people}
      value={wanted.population}
      on.input={
        state.set_population(value)
        state.slider_moved()
      }
    />
  </div>
  <div class="dial">
    <label for="radius">"Ring radius"</label>
    <input
      id="radius"
      type="number"
      min={smallest_radius}
      max={largest_radius}
      value={edit @radius}
      on.input={state.set_radius(@radius.radius)}
      on.mount={refuse_with(element, entries.radius_limits)}
    />
    <span class="muted">"m"</span>
    <input
      type="range"
      aria-label="Ring radius slider"
      min={smallest_radius}
      max={largest_radius}
      value={wanted.radius}
      on.input={
        state.set_radius(value)
        state.slider_moved()
      }
    />
  </div>
  <div class="dial">
    <label for="spin">"Spin"</label>
    <input
      id="spin"
      type="number"
      min="0"
      max={turns_a_minute(fastest_spin)}
      step="0.1"
      value={edit @spin}
      on.input={state.set_spin(@spin.spin)}
      on.mount={refuse_with(element, entries.spin_limits)}
    />
    <span class="muted">"rpm"</span>
    <input
      type="range"
      aria-label="Spin slider"
      aria-valuetext={in_rpm(wanted.spin)}
      min="0"
      max={fastest_spin}
      value={wanted.spin}
      on.input={
        state.set_spin(value)
        state.slider_moved()
      }
    />
  </div>
  <p class="spin-note">
    if seconds_a_turn(wanted.spin) is some(seconds) {
      "A turn every {seconds.to_fixed(0)} seconds gives "
      <strong>{in_g(state.grown.decks[0].gravity)}</strong>
      " at the rim. {comfort(wanted.spin)}"
    } else {
      "The wheel stands still, so everything floats."
    }
  </p>
}

table comfort(spin: Spin) -> Str {
  0..=20  => "Hardly anyone will notice the spin."
  21..=40 => "Newcomers may be giddy for a day."
  else    => "Newcomers will be queasy for days."
}
