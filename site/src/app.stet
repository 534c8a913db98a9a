import widgets/toasts { ToastList }
import ./camera
import ./panels/dials { Dials }
import ./panels/part_picker { PartPicker }
import ./panels/report { Report }
import ./panels/sharing { Sharing }
import ./panels/starters { Starters }
import ./stage { Stage }
import ./state

view Page() {
  <main class="dark" on.keydown.escape={camera.step_outside()}>
    <div class="workbench">
      <header>
        <h1>"Ring Station Cutaway"</h1>
        <p class="muted">"Design a home in orbit that adds up."</p>
      </header>
      <Stage/>
      <section class="controls" aria-label="The design">
        <Dials/>
        <PartPicker/>
      </section>
      <section class="report" aria-label="The report">
        <Report station={state.grown}/>
        <footer><Starters/><Sharing/></footer>
      </section>
    </div>
    <ToastList/>
  </main>
}
