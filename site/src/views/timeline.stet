// The strip under the map. It charts each vehicle's clearance, and drives one along the route.
import icons { Icon }
import ../rules/clearance { Gap, wide_gap }
import ../rules/geometry { point }
import ../rules/limits { Joint, angle_of, limit_of }
import ../rules/run { Run }
import ../state/open_route
import ../state/playback
import ./paths
import ./words

pub view Timeline() {
  <section class="timeline" aria-label="Drive the route">
    if open_route.check.report.runs.get(playback.run) is some(run) {
      <div class="controls">
        <button class="play" on.click={playback.toggle()}>
          if playback.is_playing {
            <Icon name={icons.pause}/>"Pause"
          } else {
            <Icon name={icons.play}/>"Drive"
          }
        </button>
        <select
          aria-label="Vehicle shown"
          value={playback.run}
          on.change={playback.show(value, playback.step)}
        >
          for index, each_run in open_route.check.report.runs key index {
            <option value="{index}">{each_run.vehicle.name}</option>
          }
        </select>
        <Readings run={run}/>
      </div>
      <Chart/>
    } else {
      <p class="muted">"Select a vehicle to drive the route."</p>
    }
  </section>
}

view Readings(run: Run) {
  gap = open_route.check.report.clearance_at(playback.run, playback.step)

  <dl class="readings">
    <div><dt>"Traveled"</dt><dd>{words.meters(playback.traveled)}</dd></div>
    <div><dt>"Clearance"</dt><dd class.danger={gap == 0}>{words.gap(gap)}</dd></div>
    for joint in Joint.all {
      limit = limit_of(run.vehicle, joint) else continue
      angle = angle_of(run.poses[playback.step], joint)
      <div><dt>{joint.label}</dt><dd class.danger={angle > limit}>{words.degrees(angle)}</dd></div>
    }
  </dl>
}

// The chart is 100 units each way, and is stretched to fit.
fn chart_x(step: Size) -> F64 {
  100.0 * open_route.check.traveled_at(step) / open_route.check.report.curve.length()
}

// A square root gives most of the height to the small gaps, which are the ones that matter.
fn chart_y(millimeters: Int) -> F64 { 100.0 - 100.0 * (F64(millimeters) / F64(wide_gap)).sqrt() }

view Chart() {
  live length = open_route.check.report.curve.length()

  <div class="chart">
    for gap in [0, 1000, wide_gap] {
      <span class="tick" style.top="{chart_y(gap)}%">"{gap / 1000} m"</span>
    }
    <svg
      viewBox="0 0 100 100"
      preserveAspectRatio="none"
      role="img"
      aria-label="Clearance along the route"
    >
      <Plot/>
      <path class="cursor" d="M{chart_x(playback.step)} 0V100"/>
    </svg>
    <input
      type="range"
      aria-label="Distance along the route"
      min="0"
      max={(@length * 10.0).ceil() / 10.0}
      step="0.1"
      value={playback.slider}
      on.input={playback.slide_to(value)}
    />
  </div>
  <p class="axis">
    <span>"Start"</span>"Clearance along the route"<span>{words.meters(@length)}</span>
  </p>
}

view Plot() {
  <path class="margin" d="M0 100V{chart_y(open_route.trip.margin_in_millimeters())}H100V100"/>
  <path class="rule" d="M0 0H100M0 {chart_y(1000)}H100M0 100H100"/>
  for index, run in open_route.check.report.runs key index {
    points = List.filled_by(run.poses.size, step => {
      point(chart_x(step), chart_y(open_route.check.report.clearance_at(index, step)))
    })

    <path class="gaps paint-{run.vehicle.paint.name}" d={paths.line(points)}/>
  }
}
