import widgets/toasts { ToastList }
import ./camera
import ./panels/deck_table { DeckTable }
import ./panels/dials { Dials }
import ./panels/directory { Directory }
import ./panels/floor_table { FloorTable }
import ./panels/kept_list { KeptList }
import ./panels/part_picker { PartPicker }
import ./panels/report { Report }
import ./panels/scroll_hint { ScrollHint }
import ./panels/sharing { Sharing }
import ./panels/starters { Starters }
import ./rules/deck { room_area }
import ./stage { Stage }
import ./state

view Page() {
  <main class="dark" on.keydown.escape={camera.step_outside()}>
    <div class="workbench">
      <header>
        <h1>"Ring Station Cutaway"</h1>
        <p class="muted">"Design a home in orbit that adds up."</p>
      </header>
      <Stage/>
      <section class="dials" aria-label="The dials"><Dials/></section>
      <section class="parts" aria-label="The parts"><PartPicker/><ScrollHint/></section>
      <section class="report" aria-label="The report">
        <Report station={state.grown}/>
        <KeptList station={state.grown}/>
        <Directory station={state.grown}/>
        <footer><Starters/><Sharing/></footer>
        <ScrollHint/>
      </section>
    </div>
    <Ledger/>
    <ToastList/>
  </main>
}

view Ledger() {
  <section class="ledger">
    <h2>"Deck by deck"</h2>
    <p class="muted">
      "Gravity is ω²r. It doubles at twice the distance from the axle, and is four times as strong at twice the spin."
    </p>
    <DeckTable station={state.grown}/>
  </section>
  <section class="ledger">
    <h2>"Floor for each use"</h2>
    <p class="muted">"Every room fills one segment, and has {room_area} m² of floor."</p>
    <FloorTable station={state.grown}/>
  </section>
}
