// Which part of the plan is in its frame. It's moved by hand, or by one of the functions here.
//
// Each function acts at once, on the zoom as it stands. So if one click calls two, the second goes
// on from where the first left the plan.
import extra/zoomable { Zoom, Zoomable }
import ../drawing/sheet { Sheet }
import ../rules/advice { advise }
import ../rules/arrivals { Arrival }
import ../rules/asset { AssetId }
import ../rules/route { Point }
import ./session

pub live paper = Sheet.fitting(session.recording)

pub var zoom = Zoom()
pub live is_zoomed = @zoom.scale > 1.0

// The last slide after the camera, unless the plan has been sent somewhere since.
data Slide { from: Zoom, to: Zoom }
var slide: Slide? = none

pub fn show_all() { go_to(Zoom()) }

// Zooms to an arrival's marks: the asset, and the camera at the need and at the two requests.
pub fn frame(arrival: Arrival) {
  var times: List<Int> = [arrival.missing.from]
  if advise(arrival) is some(advice) {
    times.extend([advice.recorded.requested, advice.in_time.requested])
  }

  var marks = times.map(camera_at)
  if session.recording.asset(arrival.id).place is some(place) { marks.push(place.middle()) }
  go_to(@paper.close_up(marks))
}

// Brings an asset into sight beside the camera, if it has a place.
pub fn take_in(id: AssetId, now: Int) {
  place = session.recording.asset(id).place else return
  go_to(@paper.taking_in(@zoom, [place.middle(), camera_at(now)]))
}

// Each slide starts from where the last did, so that the plan is back there when the camera is.
// But if it has been moved by hand since, it starts from there.
pub fn follow_camera(now: Int) {
  from = if @slide is some(last) and last.to == @zoom { last.from } else { @zoom }
  @zoom = @paper.following(from, camera_at(now))
  @slide = Slide { from, to: @zoom }
}

fn go_to(wanted: Zoom) { (@zoom, @slide) = (wanted, none) }

fn camera_at(time: Int) -> Point { session.recording.route.pose_at(time).point }

// The frame that's dragged and zoomed by hand. It's here since only this file may change `zoom`.
pub view ZoomFrame(label: Str, children: view()) {
  <Zoomable label={label} zoom={edit @zoom} most={@paper.most_zoom()} fills wheel_zooms>
    children()
  </Zoomable>
}
