import ../rules/advice { advise }
import ../rules/arrivals { find_arrivals }
import ../rules/catalog { Catalog }
import ../rules/fixtures { load, make }
import ../rules/recording { LoadCounts }
import ../rules/route { Point, Pose, Route, Waypoint }

// A recording of one asset, which is in view from 100 until 200.
fn recording_of(loads: List<Load>) -> Recording {
  pose = Pose { point: Point { x: 0.0, y: 0.0 }, facing: 0.0 }
  route = Route { waypoints: [Waypoint { time: 0, pose }] }
  Recording("", 0, 400, none, route, Catalog([make(loads, visible: [(100, 200)])]), LoadCounts {})
}

fn why_late(loads: List<Load>) -> Text {
  recording = recording_of(loads)
  why(recording, find_arrivals(recording.catalog, 20)[0]).text
}

test "each odd way of being late has a sentence that's true of it" {
  expect why_late([]) == "It was never loaded, and had no request open then or later."
  expect why_late([load(0, 0, 5, 50)]) == "It was dropped at 0.050 s, and never requested again."
  expect why_late([load(0, 0, 5, 50), load(60, 70, 70, 70)])
    == "It was dropped at 0.050 s, and its last request was canceled at 0.070 s."
  expect why_late([load(0, 0, 5, 150)]) == "It was dropped at the very moment that it was needed."
  expect why_late([load(100, 100, 105, 300)])
    == "It wasn't requested until the moment that it was needed."
  expect why_late([load(130, 130, 135, 300)])
    == "It wasn't requested until 30 ms after it was needed."
  expect why_late([load(90, 95, 150, 150)])
    == "It was requested only 10 ms ahead, and still hadn't finished after loading for 55 ms."
  expect why_late([load(70, 95, 125, 300)])
    .ends_with("Loading at once would have been just in time.")
  expect why_late([load(70, 150, 150, 150)])
    .starts_with("It was requested 30 ms ahead, but that request never finished")
}

test "a dropped asset isn't said to have loaded again if it never did" {
  expect why_late([load(0, 0, 5, 90)])
    == "It was dropped only 10 ms before it was needed, and never loaded again."
}

test "a request that follows another isn't told as if it were the first" {
  expect why_late([load(0, 99, 99, 99), load(130, 130, 135, 300)])
    == "It wasn't requested again until 30 ms after it was needed. "
      + "A request made at 0.000 s was canceled at 0.099 s, and letting it finish might have been enough."
  expect why_late([load(0, 0, 5, 50), load(100, 100, 135, 300)])
    == "It wasn't requested again until the moment that it was needed."
}

test "only the last request to have ended is told as a cancel, and just once" {
  expect why_late([load(0, 0, 5, 50), load(60, 100, 100, 100)])
    == "It was dropped at 0.050 s, and never loaded again. "
      + "A request made at 0.060 s was canceled at 0.100 s, and letting it finish might have been enough."
  expect why_late([load(0, 85, 85, 85), load(85, 85, 88, 90)])
    == "It was dropped only 10 ms before it was needed, and never loaded again."
}

test "the cancels that are named come in order of time, though the earlier one is told last" {
  recording = recording_of([load(0, 90, 90, 90), load(95, 150, 150, 150), load(160, 160, 170, 300)])
  expect named_cancels(recording, find_arrivals(recording.catalog, 20)[0])
    == [Span { from: 0, to: 90 }, Span { from: 95, to: 150 }]
}

test "a load that's cut off is timed to the recording's end" {
  expect why_late([load(90, 95, 401, 401)]).ends_with("after loading for 305 ms.")
}

test "a load with no recorded start has no load time, even if it's dropped as it loads" {
  expect why_late([Load { ..load(90, 90, 150, 150), is_start_assumed: true }])
    == "It was requested 10 ms ahead, and took 60 ms from request to loaded. Its start wasn't recorded, "
      + "so some of that may have been in the queue. It was dropped the moment that it loaded."
}

fn advice_for(request: Load) -> Text {
  recording = recording_of([request])
  arrival = find_arrivals(recording.catalog, 20)[0]
  deadline(recording, arrival, advise(arrival) else panic("the request finished"))
}

test "advice leaves out the distance to an asset with no place, and times that weren't recorded" {
  expect advice_for(load(90, 95, 150, 300)) == "That's 60 ms ahead of the need, at 0.040 s."
  expect advice_for(load(10, 95, 150, 300))
    == "That's 140 ms ahead of the need, which is before the recording began."
}

test "a load that never finished says how it ended" {
  expect history(load(1, 5, 5, 5), 9)
    == "Requested at 0.001 s, queued for 4 ms, canceled at 0.005 s."
  expect history(load(1, 1, 10, 10), 9) == "Requested at 0.001 s, still loading at the end."
  expect history(load(1, 10, 10, 10), 9) == "Requested at 0.001 s, still queued at the end."
}
