// The map. Its coordinates are meters on the ground.
import browser
import extra/gestures
import extra/zoomable/buttons
import ../rules/curve { Curve }
import ../state/camera
import ../state/commands
import ../state/drawing
import ../state/editor
import ../state/finder
import ../state/playback
import ../state/work
import ./field { leave_field }
import ./grips { Grips }
import ./ground
import ./marks
import ./names { Names }
import ./paths
import ./sweep { Sweep }
import ./tools { Sketch }
import ./truck { Truck }

pub view SiteMap() {
  live extent = camera.visible.high - camera.visible.low

  <div class="map-frame" on.mount={watch_size(element)}>
    // A field is left before the press, since taking its entry ends any gesture.
    <svg
      id="map"
      role="application"
      aria-label="Site map"
      class.drawing={drawing.tool != :select}
      tabindex="0"
      viewBox="{camera.visible.low.x} {camera.visible.low.y} {@extent.x} {@extent.y}"
      on.pointerenter={if event.touch or event.pen { leave_field() }}
      on.pointerdown={editor.press(event)}
      on.pointermove={editor.move(event)}
      on.pointerup={editor.lift(event)}
      on.pointercancel={editor.cancel(event)}
      on.keydown={commands.press_on_map(event)}
      on.wheel.prevent={camera.follow(gestures.wheel(event, always_zooms: true))}
    >
      <ground.Grid/>
      <ground.Obstacles are_booths={false}/>
      <ground.Obstacles are_booths={true}/>
      for index, run in work.report.runs key index {
        <Sweep run={run} polygons={work.swept_ground[index]}/>
      }
      <ShownTruck/>
      <marks.Excesses/>
      <RouteLine/>
      <TrialLine/>
      <Names/>
      <marks.Contacts/>
      if drawing.tool == :select { <Grips/> } else { <Sketch/> }
      <ground.ScaleBar/>
    </svg>
    <buttons.Buttons
      can_zoom_in={camera.can_zoom_in}
      can_zoom_out={true}
      on.zoom={if value == 0.0 { camera.show_all() } else { camera.zoom(value) }}
    />
  </div>
}

fn watch_size(frame: HTMLElement) {
  ResizeObserver(_ => {
    box = frame.get_bounding_client_rect()
    camera.resize(box.width, box.height)
  }).observe(frame)
}

view ShownTruck() {
  run = work.report.runs.get(playback.run) else return

  <Truck pose={run.poses[playback.step]} paint={run.vehicle.paint}/>
}

view RouteLine() {
  <path class="route" d={paths.line(work.report.curve.stations.map(it => it.place))}/>
}

view TrialLine() {
  trial = finder.trial else return

  <path class="trial" d={paths.line(Curve(trial, step: 0.5).stations.map(it => it.place))}/>
}
