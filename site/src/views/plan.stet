// The route from above, with each asset colored by where it stands at the playhead.
import ../drawing/sheet
import ../drawing/viewport { number, round_step, whole_ms }
import ../rules/advice { advise }
import ../rules/arrivals { Arrival }
import ../rules/blame { Cause }
import ../rules/phase { Phase }
import ../rules/route { Point }
import ../state/plan_zoom { ZoomFrame }
import ../state/playhead
import ../state/scene { Prop }
import ../state/selection
import ../state/session

live paper = plan_zoom.paper

pub view Plan() {
  <section class="panel plan" aria-label="Plan">
    <Drawing/>
    <p class="key">
      <span class="camera-key">"Camera"</span>
      <span class="asked-key">"Requested"</span>
      <span class="due-key">"Had to be requested"</span>
    </p>
  </section>
}

// The world is enlarged by the zoom, and the marks on it keep their size.
view Drawing() {
  live zoom = plan_zoom.zoom.scale

  <div class="drawing">
    <ZoomFrame label="Plan of the route">
      <svg
        class="world"
        viewBox="0 0 {sheet.width} {sheet.height}"
        role="img"
        aria-label="The route from above"
        style.--zoom="{@zoom}"
      >
        <Footprints/>
        <RouteLine/>
        <Choice zoom={@zoom}/>
        <Camera zoom={@zoom}/>
        <rect
          role="presentation"
          width={sheet.width}
          height={sheet.height}
          fill="transparent"
          on.click={pick(event)}
        />
      </svg>
    </ZoomFrame>
    <ScaleBar zoom={@zoom}/>
  </div>
}

// All the footprints of one color are one path, so that thousands of them stay quick.
view Footprints() {
  for phase in Phase.all {
    <path
      class="footprints {phase.name}"
      d={footprints(prop => prop.phase == phase and not prop.is_in_view)}
    />
  }
  <path class="footprints seen" d={footprints(prop => prop.phase == :ready and prop.is_in_view)}/>
  for cause in Cause.all {
    <path
      class="footprints missing cause-{cause.name}"
      d={footprints(prop => prop.late_for == cause)}
    />
  }
}

live outlines = session.recording.catalog.assets.map(
  asset => asset.place.map(place => @paper.footprint(place)) else ""
)

fn footprints(is_wanted: fn(Prop) -> Bool) -> Text {
  var path = ""
  for prop in scene.props {
    if is_wanted(prop) { path.add(@outlines[prop.id]) }
  }

  path
}

// The stretch that the timeline shows is brighter, and a dot marks where each late asset was
// needed.
view RouteLine() {
  <path class="route" d={stretch(session.recording.start, session.recording.end)}/>
  <path
    class="route shown"
    d={stretch(whole_ms(playhead.shown.from), whole_ms(playhead.shown.to))}
  />
  for cause in Cause.all {
    <path class="dots cause-{cause.name}" d={dots(cause)}/>
  }
}

fn stretch(from: Int, to: Int) -> Text {
  @paper.line(session.recording.route.points_between(from, to))
}

fn dot_at(time: Int) -> Text { @paper.dot(session.recording.route.pose_at(time).point) }

fn dots(cause: Cause) -> Text {
  session.arrivals
    .filter_map(it => if it.cause() == cause { dot_at(it.missing.from) } else { none })
    .join("")
}

view Camera(zoom: F64) {
  <g
    class="camera"
    transform="translate({@paper.written(scene.camera.point)}) rotate({number(-scene.camera.facing.to_degrees())})"
  >
    <g transform="scale({1.0 / zoom})">
      <path class="cone" d="M0 0L34 -34A48 48 0 0 1 34 34Z"/>
      <path class="arrow" d="M7 0L-5 5L-2 0L-5 -5Z"/>
    </g>
  </g>
}

view Choice(zoom: F64) {
  if selection.asset_id is some(id) and session.recording.asset(id).place is some(place) {
    spot = @paper.spot(place.middle())
    <circle
      class="ring"
      cx={@paper.number(spot.x)}
      cy={@paper.number(spot.y)}
      r={@paper.number(max(place.width, place.depth) * 0.7 * @paper.scale + 3.0 / zoom)}
    />
  }
  if selection.arrival is some(arrival) { <Requests arrival={arrival}/> }
}

// Where the camera was at the blamed request, and where it had to be.
view Requests(arrival: Arrival) {
  if advise(arrival) is some(advice) {
    (due, asked) = (advice.in_time.requested, advice.recorded.requested)
    <path class="shortfall" d={stretch(due, asked)}/>
    if due >= session.recording.start { <path class="due" d={dot_at(due)}/> }
    <path class="asked" d={dot_at(asked)}/>
  }
}

// This lies over the plan at the plan's own size, so that it stays in the corner.
view ScaleBar(zoom: F64) {
  live scale = @paper.scale * zoom
  live meters = round_step(30.0 / @scale)

  <svg class="scale" viewBox="0 0 {sheet.width} {sheet.height}" aria-hidden="true">
    <path class="scale-bar" d="M8 18v4h{number(F64(@meters) * @scale)}v-4"/>
    <text x="8" y="14">"{@meters.with_commas()} m"</text>
  </svg>
}

// A click on an asset chooses it, and one anywhere else goes to the nearest part of the route.
fn pick(event: PointerEvent) {
  spot = Point { x: event.x / event.width * sheet.width, y: event.y / event.height * sheet.height }
  point = @paper.point_under(spot)
  under = scene.props.filter(prop => prop.place.has(point))
  if under.min_by(prop => prop.place.width * prop.place.depth) is some(prop) {
    return selection.pick_on_plan(prop.id)
  }

  playhead.go_to(session.recording.route.time_nearest(point))
}
