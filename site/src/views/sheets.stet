// The printout of several routes, which takes the place of the map and the panel on paper.
import ../rules/check { Check }
import ../rules/swept { swept_polygons }
import ../state/printing
import ../state/work
import ./gate { Gate }
import ./map { PrintedMap }
import ./printout { Printout }
import ./results { Results }
import ./verdict { Verdict }

// It's only drawn for a printer, or it would slow every change.
pub view Sheets() {
  if printing.is_on_paper and work.has_several_routes {
    <div class="sheets">
      <Gate/>
      for index in 0..work.plan.routes.size { <Sheet index={index}/> }
      <Printout/>
    </div>
  }
}

view Sheet(index: Size) {
  live check = Check(work.plan.trip(index))
  live swept_ground = @check.report.runs.map(run => swept_polygons(run.poses))

  <article class="sheet">
    <div class="heading">
      <h2>{work.plan.routes[index].name}</h2>
      <PrintedMap check={@check} swept_ground={@swept_ground} number={index + 1}/>
      <Verdict check={@check} name={none}/>
    </div>
    <div class="panel-body"><Results check={@check} swept_ground={@swept_ground}/></div>
  </article>
}
