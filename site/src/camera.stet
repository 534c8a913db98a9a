// Where the person is looking. To visit a room, the wheel is turned until that room is upright at
// the bottom, and the picture is zoomed in on it.
import extra/zoomable { Zoom, Zoomable }
import ./drawing/annotations { Annotations }
import ./drawing/geometry { ceiling, reach, units_a_meter }
import ./drawing/sky { Sky }
import ./rules/deck { Place }
import ./rules/gravity { seconds_a_turn }
import ./rules/parts { Part }
import ./state

// This much of the drawing is in the frame during a visit, which is about three rooms.
const close_up = 480.0

var zoom = Zoom.new()

// How far the wheel has been turned, in degrees. It isn't kept within one turn, so that a walk past
// the first segment doesn't whirl the wheel back.
pub var turn = 0.0

var place: Place? = none
var wants_turning = false

pub live is_turning = @wants_turning and state.wanted.spin > 0

// A ring that has just shrunk may no longer have the place.
pub live visited = if @place is some(at) and state.grown.has(at) { at } else { none }

pub fn visit(target: Place) {
  deck = state.grown.decks[target.deck]
  width = 2.0 * F64(reach(state.wanted.radius))
  depth = F64(deck.radius * units_a_meter - ceiling / 2)

  @place = target
  @wants_turning = false
  @turn += (180.0 - deck.angle_of(target.slot) - @turn).floor_mod(360.0) - 180.0
  @zoom = Zoom.new(scale: width / close_up, y: 0.5 + depth / width)
  bring_into_sight()
}

// Every visit ends with this, since the page may have been scrolled, and the card changes where the
// picture is. It moves the page only as far as it takes to show the two of them.
action bring_into_sight() {
  restart if running

  await next_draw()
  Window.scroll_into_view("scene")
}

// A visit from a list, which on a narrow screen is far below the picture. By itself, a visit would
// stop short of the toolbar, so this first brings that to the top. If the picture and the card
// don't then fit under it, `bring_into_sight` pushes it off again.
pub fn go_and_see(target: Place) {
  visit(target)
  Window.scroll_to("stage")
}

// Visits the first room from the rim inward, or a vacant segment if there are no rooms.
pub fn step_inside() {
  visit(state.grown.places_of(Part.all).first() else Place { deck: 0, slot: 0 })
}

// Each call visits another room of the part, until they've all been seen.
pub fn go_and_see_next(part: Part) {
  places = state.grown.places_of([part])
  if places.is_empty() { return }
  next = if @visited is some(here) and places.find(here) is some(at) { at + 1 } else { 0 }
  go_and_see(places[next % places.size])
}

pub fn walk_left(segments: Int) {
  from = @visited else return
  count = state.grown.decks[from.deck].segments.size
  visit(Place { ..from, slot: (from.slot + segments).floor_mod(count) })
}

// Goes toward the axle, to the segment that's most nearly overhead.
pub fn climb(decks: Int) {
  from = @visited else return
  count = state.grown.decks.get(from.deck + decks)?.segments.size else return
  from_count = state.grown.decks[from.deck].segments.size
  visit(Place {
    deck: from.deck + decks,
    slot: (from.slot * count + from_count / 2) / from_count % count,
  })
}

pub fn step_outside() { (@place, @zoom) = (none, Zoom.new()) }

pub fn toggle_turning() {
  @wants_turning = not @wants_turning
  if @visited is not none { step_outside() }
}

task leave_when_zoomed_out {
  run while @zoom.scale <= 1.0

  @place = none
}

task leave_when_resized {
  restart on state.wanted.radius

  step_outside()
}

// Shows a drawing of the wheel as the camera sees it.
pub view Viewfinder(children: view()) {
  ms_a_turn = ((seconds_a_turn(state.wanted.spin) else 0.0) * 1000.0).to_int_clamped()

  <div class="window" class.visiting={@visited is not none}>
    <Sky/>
    <Zoomable label="The station" class="frame" zoom={edit @zoom} most={24.0} fills={true}>
      <div class="plate">
        <div
          class="wheel"
          class.turning={@is_turning}
          style.rotate="{@turn}deg"
          style.animation-duration="{ms_a_turn}ms"
        >
          // A new key plays the animation of growing again.
          <div class="growth" key={state.wanted.seed}>children()</div>
        </div>
        if @visited is none { <Annotations station={state.grown}/> }
      </div>
    </Zoomable>
  </div>
}
