// The panel beside the map.
import ./results { Results }
import ./verdict { Verdict }

pub view Panel() {
  <aside class="panel">
    <Verdict/>
    <div class="panel-body"><Results/></div>
  </aside>
}
