// The picture, and the ways of looking at it.
import extra/zoomable { Zoomable }
import ./drawing/cutaway { Cutaway }
import ./drawing/sky { Sky }
import ./state

pub view Stage() {
  <section class="stage" aria-label="The drawing">
    <Sky/>
    <Zoomable label="The station" class="frame" most={24.0} fills={true}>
      <div class="plate"><Cutaway station={state.grown}/></div>
    </Zoomable>
  </section>
}
