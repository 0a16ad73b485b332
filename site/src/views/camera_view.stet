// A sketch of what the player had in view, with an outline where something was missing.
import ../drawing/lens
import ../state/playhead
import ../state/scene { Prop }
import ../state/selection
import ../state/session
import ./name { Name }

const most_props = 80
const haze_meters = 190.0

// The nearest are drawn last, over the others. One that's missing is kept however far away it is.
live in_view = scene.props
  .filter(prop => prop.is_in_view)
  .sorted_by(prop => (prop.late_for is none, distance(prop)))

live drawn = @in_view[..min(@in_view.size, most_props)].sorted_by(prop => -distance(prop))

fn distance(prop: Prop) -> Int {
  (scene.camera.point.distance_to(prop.place.middle()) * 100.0).to_int_clamped(0, 1 << 50)
}

pub view CameraView() {
  live ahead = session.recording.route.points_between(playhead.now, playhead.now + 6000)

  <section id="camera" class="panel camera-view" aria-label="Camera">
    <svg
      viewBox="0 0 {lens.width} {lens.height}"
      preserveAspectRatio="xMidYMid slice"
      role="img"
      aria-label="A sketch of the camera's view"
    >
      <Backdrop/>
      <path class="grid" d={lens.grid(scene.camera)}/>
      <path class="trail" d={lens.trail(scene.camera, @ahead)}/>
      for prop in @drawn key prop.id {
        if prop.late_for is none { <Solid prop={prop}/> }
      }
      for prop in @drawn key prop.id {
        if prop.late_for is some(cause) {
          <path
            class="ghost cause-{cause.name}"
            class.chosen={selection.asset_id == prop.id}
            d={lens.walls(scene.camera, prop.place).map(wall => wall.outline).join("")}
          />
        }
      }
    </svg>
    <Caption/>
  </section>
}

view Caption() {
  <p class="caption">
    match scene.missing {
      [] => "Nothing is missing"
      [only] => <Name name={session.recording.asset(only.id).name} after=" is missing"/>
      else => "{scene.missing.size} assets are missing"
    }
  </p>
}

view Backdrop() {
  <linearGradient id="sky" x2="0" y2="1">
    <stop stop-color="#101a33"/>
    <stop offset="1" stop-color="#4d6288"/>
  </linearGradient>
  <linearGradient id="ground" x2="0" y2="1">
    <stop stop-color="#3b4b6b"/>
    <stop offset="0.3" stop-color="#161e2e"/>
  </linearGradient>
  <rect width={lens.width} height={lens.horizon} fill="url(#sky)"/>
  <rect
    y={lens.horizon}
    width={lens.width}
    height={lens.height - lens.horizon}
    fill="url(#ground)"
  />
}

view Solid(prop: Prop) {
  live haze = min(F64(distance(prop)) / haze_meters, 85.0)

  <g class="solid" class.chosen={selection.asset_id == prop.id} style.--haze="{@haze}%">
    for wall in lens.walls(scene.camera, prop.place) key wall.side {
      if wall.faces_camera {
        <path class="wall" class.lit={wall.side % 2 == 1} d={wall.outline}/>
        <path class="floors" d={wall.floors}/>
      }
    }
  </g>
}
