// The picture, and the ways of looking at it.
import icons { Icon }
import ./camera
import ./drawing/cutaway { Cutaway }
import ./drawing/lenses { Lens, Tints, WeightKey }
import ./panels/room_card { RoomCard }
import ./saving
import ./state

var lens = Lens.day

pub view Stage() {
  <section id="stage" class="stage" aria-label="The drawing">
    <Toolbar/>
    <div id="scene" class="scene" class.visiting={camera.visited is not none}>
      <camera.Viewfinder>
        <Cutaway
          station={state.grown}
          hour={@lens.hour}
          is_draft={state.is_sliding}
          is_for_file={saving.is_drawing_for_file}
          visited={camera.visited}
          turn={camera.turn}
          on.visit={camera.visit(value)}
        >
          <Tints decks={state.grown.decks} lens={@lens} turn={camera.turn}/>
        </Cutaway>
      </camera.Viewfinder>
      <small class="caption muted">
        {@lens.caption}
        if @lens == :weight { <WeightKey/> }
      </small>
      if camera.visited is some(place) { <RoomCard station={state.grown} place={place}/> }
    </div>
  </section>
}

view Toolbar() {
  is_inside = camera.visited is not none

  <div class="toolbar">
    <div class="segmented" role="group" aria-label="What to show">
      for choice in Lens.all {
        <button class="small" aria-pressed={@lens == choice} on.click={@lens = choice}>
          {choice.label}
        </button>
      }
    </div>
    <button
      class="small ghost"
      on.click={if is_inside { camera.step_outside() } else { camera.step_inside() }}
    >
      <Icon name={icons.footprints}/>
      if is_inside { "Step outside" } else { "Step inside" }
    </button>
    <button
      class="small ghost"
      aria-pressed={camera.is_turning}
      disabled={state.wanted.spin == 0}
      on.click={camera.toggle_turning()}
    >
      <Icon name={icons.rotate_cw}/>
      "Watch it turn"
    </button>
    <button class="small primary" on.click={state.regrow()}>
      <Icon name={icons.sprout}/>"Regrow"
    </button>
  </div>
}
