// The picture, and the ways of looking at it.
import icons { Icon }
import ./camera
import ./drawing/cutaway { Cutaway }
import ./panels/room_card { RoomCard }
import ./state

pub view Stage() {
  <section class="stage" aria-label="The drawing">
    <div class="toolbar">
      <button
        class="small"
        on.click={if camera.visited is none { camera.step_inside() } else { camera.step_outside() }}
      >
        <Icon name={icons.footprints}/>
        if camera.visited is none { "Step inside" } else { "Step outside" }
      </button>
    </div>
    <camera.Viewfinder>
      <Cutaway station={state.grown} visited={camera.visited} on.visit={camera.visit(value)}/>
    </camera.Viewfinder>
    if camera.visited is some(place) { <RoomCard station={state.grown} place={place}/> }
  </section>
}
