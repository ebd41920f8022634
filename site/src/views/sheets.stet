// The printout of several routes, which takes the place of the map and the panel on paper.
import browser
import ../rules/check { Check }
import ../rules/swept { swept_polygons }
import ../state/editor
import ../state/work
import ./gate { Gate }
import ./map { PrintedMap }
import ./printout { Printout }
import ./results { Results }
import ./verdict { Verdict }

// It's only drawn for a printer, or it would slow every change.
pub view Sheets() {
  var is_printing = false

  // A browser that's only showing its print styles doesn't say that it's printing.
  var has_print_styles = false

  fn begin() {
    if not editor.is_idle { editor.escape() }
    @is_printing = true
  }

  task listen {
    window.on_beforeprint(_ => begin())
    window.on_afterprint(_ => @is_printing = false)
    window.match_media("print").on_change(change => @has_print_styles = change.matches)
    await until false
  }

  if (@is_printing or @has_print_styles) and work.has_several_routes {
    <div class="sheets">
      <Gate/>
      for index in 0..work.plan.routes.size { <Sheet index={index}/> }
      <Printout/>
    </div>
  }
}

view Sheet(index: Size) {
  live check = Check(work.plan.trip(index))
  live swept_ground = @check.report.runs.map(run => swept_polygons(run.poses))

  <article class="sheet">
    <div class="heading">
      <h2>{work.plan.routes[index].name}</h2>
      <PrintedMap check={@check} swept_ground={@swept_ground} number={index + 1}/>
      <Verdict check={@check} name={none}/>
    </div>
    <div class="panel-body"><Results check={@check} swept_ground={@swept_ground}/></div>
  </article>
}
