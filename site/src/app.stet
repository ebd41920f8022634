// Drag a truck's route through a gate, and see the ground that its trailer sweeps.
import ./views/map { SiteMap }
import ./views/timeline { Timeline }

view Page() {
  <div class="app">
    <header><h1>"Truck Gate Turning Paths"</h1></header>
    <main class="workspace">
      <SiteMap/>
      <Timeline/>
    </main>
  </div>
}
