// The part of a room's card that keeps and releases.
import icons { Icon }
import widgets/menus
import ../rules/choices { choices_at }
import ../rules/deck { Place }
import ../rules/parts { Part }
import ../rules/station { Station }
import ../rules/waiting { kept_rooms }
import ../state
import ../words { all_kept, one_room, why_waiting }
import ./name_field { NameField }
import ./name_tag { NameTag }
import ./swatch { Swatch }

pub view KeepControls(station: Station, place: Place) {
  var refusal: Text? = none

  task forget_refusal {
    restart on place, station.design

    @refusal = none
  }

  fn keep(part: Part) {
    @refusal = if state.keep(place, part) { none } else { all_kept(part, station.design) }
  }

  site = station.site_of(place)
  here = station.decks[place.deck].segments[place.slot]?.part
  kept = kept_rooms(station).first_where(room => room.site == site)
  is_in_place = kept is some(room) and room.wait is none
  choices = choices_at(station, place)

  <div class="keeping" tabindex="-1">
    <p class="kept-note" role="status">
      if @refusal is some(reason) {
        <span class="short">"Not kept. {reason}"</span>
      } else if kept is some(room) {
        if room.wait is some(wait) {
          <span class="short">
            "Waiting to come back here: "
            <NameTag name={room.name}/>
            "{one_room(room.part)}. {why_waiting(room, wait, station.design)}"
          </span>
        } else {
          "Kept here."
        }
      }
    </p>
    <div class="row">
      // It's one button, so that it holds the focus as it changes.
      if here is some(part) {
        <button class="small" on.click={if is_in_place { state.release(site) } else { keep(part) }}>
          <Icon name={if is_in_place { icons.pin_off } else { icons.pin }}/>
          if is_in_place { "Release" } else { "Keep this room" }
        </button>
      }
      if kept is not none and not is_in_place {
        <button class="small" on.click={state.release(site)}>
          <Icon name={icons.pin_off}/>"Release"
        </button>
      }
      <menus.Menu class="small" disabled={choices.is_empty()}>
        view label() { "Choose a part to keep"<Icon name={icons.chevron_down}/> }
        for part in choices {
          <menus.MenuItem on.click={keep(part)}><Swatch part={part}/>{part.label}</menus.MenuItem>
        }
      </menus.Menu>
      if choices.is_empty() {
        <small class="muted">"No ticked part suits this gravity."</small>
      }
      if kept is some(room) { <NameField key={(room.site, room.part)} room={room}/> }
    </div>
  </div>
}
