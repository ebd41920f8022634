// The verdict on all the routes together, and the list of them.
import browser
import fields
import extra/data_table { column }
import ../rules/gate { Grade, grade_of }
import ../rules/summary { Summary }
import ../state/all_routes
import ../state/editor
import ../state/entries { take_entry }
import ../state/open_route
import ../state/work
import ./verdict_words { gate_heading, result_in_list, tone_of }
import ./words

pub view Gate() {
  <section class="gate {tone_of(all_routes.gate?.worst)}" aria-label="Gate">
    <h2 aria-live="polite">
      match all_routes.gate {
        some(verdict) => "{gate_heading(verdict, work.plan.routes.size)}"
        none => "Waiting for the drag to end…"
      }
    </h2>
    <RouteList/>
  </section>
}

data Line { route: Size, name: Text, grade: Grade?, tightest: Text }
Line is fields.Fields

fn line_for(route: Size, summary: Summary?) -> Line {
  Line {
    route,
    name: work.plan.routes[route].name,
    grade: summary.map(it => grade_of(it.outcome)),
    tightest: if summary?.tightest is some(gap) { words.gap(gap) } else { "–" },
  }
}

view RouteList() {
  live lines =
    List.filled_by(all_routes.summaries.size, route => line_for(route, all_routes.summaries[route]))
  live columns = [
    column("name", "Route", sortable: false, cell_class: "wrap"),
    column("grade", "Result", sortable: false, width: 100),
    column("tightest", "Tightest", sortable: false, width: 110, numeric: true),
  ]
  live table = data_table.table(@lines, line => "{line.route}", @columns)

  var list: HTMLElement? = none

  // The list is shorter while something is selected, or the window is small.
  fn watch_size(element: HTMLElement) {
    @list = element
    ResizeObserver(_ => show_open_line(element)).observe(element)
  }

  task follow_the_open_route {
    restart on open_route.position, open_route.name

    await next_draw()
    if @list is some(list) { show_open_line(list) }
  }

  <data_table.Table
    table={@table}
    label="Routes"
    cards={false}
    class="route-list"
    on.mount={watch_size(element)}
  >
    view cell(line, field) {
      match field {
        "name" => <button
          class="plain row-link"
          aria-current={line.route == open_route.position}
          on.click={await choose(line.name)}
        >
          {line.name}
        </button>
        "grade" => <span class="result {tone_of(line.grade)}">{result_in_list(line.grade)}</span>
        else => "{line.tightest}"
      }
    }
  </data_table.Table>
}

// It scrolls the list alone, since `scroll_into_view` would take a phone's page away from the map.
fn show_open_line(list: HTMLElement) {
  line = list.query_selector("tr:has([aria-current=true])") else return
  heading = list.query_selector("th") else return
  box = line.get_bounding_client_rect()
  below = box.bottom - list.get_bounding_client_rect().bottom
  above = heading.get_bounding_client_rect().bottom - box.top

  // The heading stays put, and would cover the line. If the line can't all fit, its top shows.
  list.scroll_top = list.scroll_top + min(max(below, 0.0), -above)
}

fn choose(name: Text) {
  await take_entry()
  editor.switch_route(name)
}
