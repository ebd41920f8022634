// The panel beside the map. The verdict stays in sight whichever tab is open.
import widgets/tabs
import ../state/open_route
import ../state/printing
import ../state/work
import ./gate { Gate }
import ./inspector { Inspector }
import ./printout { Printout }
import ./results { Results }
import ./route_actions { RouteActions }
import ./site_list { SiteList }
import ./vehicles { VehicleEditor, Vehicles }
import ./verdict { Verdict }

table Section | label: Str {
  results     | "Results"
  vehicles    | "Vehicles"
  site        | "Site"
  routes      | "Routes"
}

pub view Panel() {
  var section = Section.results

  task print_the_results {
    run while printing.is_printing

    @section = :results
  }

  <aside class="panel">
    if work.has_several_routes { <Gate/> }
    <Verdict
      check={open_route.check}
      name={if work.has_several_routes { open_route.name } else { none }}
    />
    <tabs.Tabs
      id="sections"
      aria-label="Sections"
      items={Section.all}
      selected={@section}
      on.select={@section = value}
    >
      view label(tab) { {tab.label} }
    </tabs.Tabs>
    <tabs.Panel id="sections" class="panel-body">
      match @section {
        :results => <Results check={open_route.check} swept_ground={open_route.swept_ground}/>
        :vehicles => <Vehicles/>
        :site => <SiteList/>
        :routes => <RouteActions/>
      }
    </tabs.Panel>
    <Printout/>
    <Inspector/>
    <VehicleEditor/>
  </aside>
}
