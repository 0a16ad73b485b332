// The route from above, with each asset colored by where it stands at the playhead.
import extra/zoomable { Zoomable }
import ../drawing/sheet { Sheet }
import ../drawing/viewport { number, round_step, whole_ms }
import ../rules/arrivals { Arrival }
import ../rules/blame { Cause }
import ../rules/lead { advise }
import ../rules/phase { Phase }
import ../rules/route { Point }
import ../state/playhead
import ../state/scene { Prop }
import ../state/selection
import ../state/session

live paper = Sheet.fitting(session.recording)

pub view Plan() {
  <section class="panel plan" aria-label="Plan">
    <Zoomable
      key={"{session.recording.name} {@paper.scale}"}
      label="Plan of the route"
      fills
      wheel_zooms
    >
      <svg viewBox="0 0 {sheet.width} {sheet.height}" role="img" aria-label="The route from above">
        <Footprints/>
        <RouteLine/>
        <Choice/>
        <Camera/>
        <ScaleBar/>
        <rect
          role="presentation"
          width={sheet.width}
          height={sheet.height}
          fill="transparent"
          on.click={pick(event)}
        />
      </svg>
    </Zoomable>
    <p class="key">
      <span class="camera-key">"Camera"</span>
      <span class="asked-key">"Requested"</span>
      <span class="due-key">"Had to be requested"</span>
    </p>
  </section>
}

// All the footprints of one color are one path, so that thousands of them stay quick.
view Footprints() {
  for phase in Phase.all {
    <path
      class="footprints {phase.name}"
      d={footprints(prop => prop.phase == phase and not prop.is_in_view)}
    />
  }
  <path class="footprints seen" d={footprints(prop => prop.phase == :ready and prop.is_in_view)}/>
  for cause in Cause.all {
    <path
      class="footprints missing cause-{cause.name}"
      d={footprints(prop => prop.late_for == cause)}
    />
  }
}

live outlines = session.recording.catalog.assets.map(
  asset => asset.place.map(place => @paper.footprint(place)) else ""
)

fn footprints(is_wanted: fn(Prop) -> Bool) -> Text {
  var path = ""
  for prop in scene.props {
    if is_wanted(prop) { path.add(@outlines[prop.id]) }
  }

  path
}

// The stretch that the timeline shows is brighter, and a dot marks where each late asset was
// needed.
view RouteLine() {
  <path class="route" d={stretch(session.recording.start, session.recording.end)}/>
  <path
    class="route shown"
    d={stretch(whole_ms(playhead.shown.from), whole_ms(playhead.shown.to))}
  />
  for cause in Cause.all {
    <path class="dots cause-{cause.name}" d={dots(cause)}/>
  }
}

fn stretch(from: Int, to: Int) -> Text {
  @paper.line(session.recording.route.points_between(from, to))
}

fn dot_at(time: Int) -> Text { @paper.dot(session.recording.route.pose_at(time).point) }

fn dots(cause: Cause) -> Text {
  session.arrivals
    .filter_map(it => if it.cause() == cause { dot_at(it.missing.from) } else { none })
    .join("")
}

view Camera() {
  live spot = @paper.spot(scene.camera.point)

  <g
    class="camera"
    transform="translate({number(@spot.x)} {number(@spot.y)}) rotate({number(-scene.camera.facing.to_degrees())})"
  >
    <path class="cone" d="M0 0L34 -34A48 48 0 0 1 34 34Z"/>
    <path class="arrow" d="M7 0L-5 5L-2 0L-5 -5Z"/>
  </g>
}

view Choice() {
  if selection.asset_id is some(id) and session.recording.asset(id).place is some(place) {
    spot = @paper.spot(place.middle())
    <circle
      class="ring"
      cx={number(spot.x)}
      cy={number(spot.y)}
      r={number(max(place.width, place.depth) * 0.7 * @paper.scale + 3.0)}
    />
  }
  if selection.arrival is some(arrival) { <Requests arrival={arrival}/> }
}

// Where the camera was at the blamed request, and where it had to be.
view Requests(arrival: Arrival) {
  if advise(arrival) is some(advice) {
    (due, asked) = (advice.in_time.requested, advice.recorded.requested)
    <path class="shortfall" d={stretch(due, asked)}/>
    <path class="asked" d={dot_at(asked)}/>
    if due >= session.recording.start { <path class="due" d={dot_at(due)}/> }
  }
}

view ScaleBar() {
  live meters = round_step(30.0 / @paper.scale)

  <path class="scale-bar" d="M8 18v4h{number(F64(@meters) * @paper.scale)}v-4"/>
  <text x="8" y="14">"{@meters.with_commas()} m"</text>
}

// A click on an asset chooses it, and one anywhere else goes to the nearest part of the route.
fn pick(event: PointerEvent) {
  spot = Point { x: event.x / event.width * sheet.width, y: event.y / event.height * sheet.height }
  point = @paper.point_under(spot)
  under = scene.props.filter(prop => prop.place.has(point))
  if under.min_by(prop => prop.place.width * prop.place.depth) is some(prop) {
    return selection.go_to_asset(prop.id)
  }

  playhead.go_to(session.recording.route.time_nearest(point))
}
