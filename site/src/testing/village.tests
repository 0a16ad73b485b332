// A recording for the page tests that's small enough to work out by hand. It lasts 10 s, so a time
// of 3,000 ms is drawn at 300 of a track's 1,000 units. The camera goes east at 20 m a second.
//
//   The inn is late at 3 s, since its brick texture queues behind the crypt, which is never seen.
//   The tower is late at 5 s, since it's requested only 200 ms ahead and takes 1.2 s to load.
//   The well is late at 7.1 s, since it was dropped at 5.5 s. It's out of view before it's back.
//
//   From (s)    0   0.5    1    2   3.5    5   5.5    7    8    9   9.5
//   Held (MiB)  2    10   42   58    59   63    61   63   31    7     6
import ../files/format { PlaceEntry, RecordingFile }
import ./recordings { asset, place_at, route_through, with_loads }

pub const village = RecordingFile {
  name: "Village",
  budget: 60 << 20,
  route: route_through([(0, 0, 0), (10_000, 200, 0)]),
  assets: [
    asset(
      "inn",
      ["500/500/1000/9000"],
      mebibytes: 8,
      kind: "building",
      needs: ["brick"],
      visible: [(3000, 6000)],
      place: place_at(100, 30),
    ),
    asset("brick", ["1000/2000/3500/9000"], mebibytes: 16, kind: "texture"),
    asset(
      "crypt",
      ["900/1000/2000/8000"],
      mebibytes: 32,
      kind: "interior",
      place: place_at(60, -40),
    ),
    asset(
      "tower",
      ["4800/5000/6200/-"],
      mebibytes: 4,
      kind: "building",
      visible: [(5000, 10_000)],
      place: PlaceEntry { ..place_at(200, 40), height: 40.0 },
    ),
    asset(
      "well",
      ["0/0/0/5500", "7000/7000/7400/-"],
      mebibytes: 2,
      kind: "prop",
      visible: [(0, 2000), (7100, 7300)],
      place: place_at(160, -20),
    ),
    asset("cart", ["2500/3500/3600/9500"], kind: "prop", visible: [(4000, 4500)]),
  ],
}

// The inn is itself requested too late, and comes at 3.2 s, while its brick is still loading.
pub const inn_requested_late = with_loads(village, "inn", ["2900/2900/3200/9000"])

// The inn waits for its brick until 3.5 s, but is itself gone from 3.2 s until 5.8 s. So its wait
// overlaps the tower's.
pub const inn_dropped_in_its_wait =
  with_loads(village, "inn", ["500/500/1000/3200", "5000/-/5800/-"])

// The tower is still in the queue when the recording ends.
pub const tower_never_started = with_loads(village, "tower", ["4800/-/-/-"])

// A route with nothing along it.
pub const desert = RecordingFile { route: route_through([(0, 0, 0), (1000, 0, 0)]), assets: [] }
