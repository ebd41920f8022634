// The map. Its coordinates are meters on the ground.
import browser
import extra/gestures
import extra/zoomable/buttons
import ../rules/check { Check }
import ../rules/curve { Curve }
import ../rules/geometry { Point, point }
import ../state/camera
import ../state/commands
import ../state/drawing
import ../state/editor
import ../state/entries { leave_field }
import ../state/finder
import ../state/open_route
import ../state/playback
import ../state/work
import ./grips { Ends, Grips }
import ./ground
import ./marks
import ./names { Names, readable_labels }
import ./other_routes
import ./paths
import ./sweep { Sweep }
import ./tools { Sketch }
import ./truck { Truck }

pub view SiteMap() {
  live labels = readable_labels(open_route.check, camera.frame)

  <div class="map-frame" on.mount={watch_size(element)}>
    // A field is left before the press, since taking its entry ends any gesture.
    <svg
      id="map"
      role="application"
      aria-label="Site map"
      class.drawing={drawing.tool != :select}
      tabindex="0"
      viewBox={paths.view_box(camera.frame.visible)}
      on.pointerenter={if event.touch or event.pen { leave_field() }}
      on.pointerdown={editor.press(event)}
      on.pointermove={editor.move(event)}
      on.pointerup={editor.lift(event)}
      on.pointercancel={editor.cancel(event)}
      on.keydown={commands.press_on_map(event)}
      on.wheel.prevent={camera.follow(gestures.wheel(event, always_zooms: true))}
    >
      <ground.Grid frame={camera.frame}/>
      <ground.Obstacles
        check={open_route.check}
        are_booths={false}
        selected={editor.selected_obstacle}
      />
      <ground.Obstacles
        check={open_route.check}
        are_booths={true}
        selected={editor.selected_obstacle}
      />
      for index, run in open_route.check.report.runs key index {
        <Sweep run={run} polygons={open_route.swept_ground[index]}/>
      }
      <other_routes.Lines/>
      <ShownTruck/>
      <marks.Excesses check={open_route.check}/>
      <RouteLine curve={open_route.check.report.curve}/>
      <TrialLine/>
      <Names labels={@labels} pixel={camera.pixel}/>
      if work.has_several_routes {
        <other_routes.RouteNames
          taken={@labels.map(it => it.box) + marks.covered(open_route.check, camera.pixel)}
        />
      }
      <marks.Contacts check={open_route.check} pixel={camera.pixel}/>
      if drawing.tool == :select { <Grips/> } else { <Sketch/> }
      <ground.ScaleBar frame={camera.frame}/>
    </svg>
    <buttons.Buttons
      can_zoom_in={camera.can_zoom_in}
      can_zoom_out={true}
      on.zoom={if value == 0.0 { camera.show_all() } else { camera.zoom(value) }}
    />
  </div>
}

// In pixels, this is about the width of a sheet of paper.
const printed_size = point(720.0, 380.0)

// One route's map, which owes nothing to what's open, selected or in view on the screen.
pub view PrintedMap(check: Check, swept_ground: [List<List<Point>>], number: Int) {
  frame = camera.frame_around(check.trip.bounds(), printed_size)
  (worst_run, worst_step) = check.worst_moment()

  <svg class="printed-map" role="img" aria-label="Map" viewBox={paths.view_box(frame.visible)}>
    <ground.Grid frame={frame} number={number}/>
    <ground.Obstacles check={check} are_booths={false}/>
    <ground.Obstacles check={check} are_booths={true}/>
    for index, run in check.report.runs key index {
      <Sweep run={run} polygons={swept_ground[index]}/>
    }
    if check.report.runs.get(worst_run) is some(run) {
      <Truck pose={run.poses[worst_step]} paint={run.vehicle.paint}/>
    }
    <marks.Excesses check={check}/>
    <RouteLine curve={check.report.curve}/>
    <Names labels={readable_labels(check, frame)} pixel={frame.pixel}/>
    <marks.Contacts check={check} pixel={frame.pixel}/>
    <Ends check={check} pixel={frame.pixel}/>
    <ground.ScaleBar frame={frame}/>
  </svg>
}

fn watch_size(frame: HTMLElement) {
  ResizeObserver(_ => {
    box = frame.get_bounding_client_rect()
    camera.resize(box.width, box.height)
  }).observe(frame)
}

view ShownTruck() {
  run = open_route.check.report.runs.get(playback.run) else return

  <Truck pose={run.poses[playback.step]} paint={run.vehicle.paint}/>
}

view RouteLine(curve: Curve) {
  <path class="route" d={paths.line(curve.stations.map(it => it.place))}/>
}

view TrialLine() {
  trial = finder.trial else return

  <path class="trial" d={paths.line(Curve(trial, step: 0.5).stations.map(it => it.place))}/>
}
