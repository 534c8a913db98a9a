import ./panels/dials { Dials }
import ./stage { Stage }

view Page() {
  <main class="dark">
    <div class="workbench">
      <header>
        <h1>"Ring Station Cutaway"</h1>
        <p class="muted">"Design a home in orbit that adds up."</p>
      </header>
      <Stage/>
      <section class="controls" aria-label="The design">
        <Dials/>
      </section>
    </div>
  </main>
}
