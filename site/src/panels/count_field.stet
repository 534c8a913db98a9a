// Sets how many rooms a comfort has. Until then the field is blank, and hints at enough for
// everyone.
import browser
import icons { Icon }
import ../rules/parts { Comfort }
import ../state
import ../words { name_of }
import ./entries { CountEntry, refuse_with }

pub view CountField(part: Comfort) {
  live count = state.wanted.count_of(part)
  var entry = CountEntry { count: state.wanted.count_of(part) }

  task follow_design {
    restart on @count

    @entry = CountEntry { count: @count }
  }

  <div class="count">
    // A number field would pass off "2e" as blank, and so lose the count.
    <input
      class.applies={@count is not none}
      inputmode="numeric"
      autocomplete="off"
      aria-label="Count of {name_of(part)}"
      placeholder="{part.rooms_for(state.wanted.population)}"
      value={edit @entry}
      on.input={state.set_count(part, @entry.count)}
      on.mount={refuse_with(element, entries.count_limits)}
    />
    <button
      class="small ghost"
      aria-label="{part.label}: enough for everyone"
      aria-pressed={@count is none}
      on.click={state.clear_count(part)}
    >
      if @count is none { <Icon name={icons.check}/> }
      "Enough for everyone"
    </button>
  </div>
}
