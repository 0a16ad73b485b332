// A recording for the page tests that's small enough to work out by hand. It lasts 10 s, so a time
// of 3,000 ms is drawn at 300 of a track's 1,000 units. The camera goes east at 20 m a second.
//
//   The inn is late at 3 s, since its brick texture queues behind the crypt, which is never seen.
//   The tower is late at 5 s, since it's requested only 200 ms ahead and takes 1.2 s to load.
//   The well is late at 7.1 s, since it was dropped at 5.5 s. It's out of view before it's back.
//
//   From (s)    0   0.5    1    2   3.5    5   5.5    7    8    9   9.5
//   Held (MiB)  2    10   42   58    59   63    61   63   31    7     6

pub const village = `
  {
    "name": "Village",
    "budget": 62914560,
    "route": [{"time": 0, "x": 0, "y": 0}, {"time": 10000, "x": 200, "y": 0}],
    "assets": [
      {"name": "inn", "kind": "building", "bytes": 8388608, "needs": ["brick"],
        "place": {"x": 100, "y": 30}, "visible": [[3000, 6000]],
        "loads": [{"requested": 500, "started": 500, "loaded": 1000, "dropped": 9000}]},
      {"name": "brick", "kind": "texture", "bytes": 16777216,
        "loads": [{"requested": 1000, "started": 2000, "loaded": 3500, "dropped": 9000}]},
      {"name": "crypt", "kind": "interior", "bytes": 33554432, "place": {"x": 60, "y": -40},
        "loads": [{"requested": 900, "started": 1000, "loaded": 2000, "dropped": 8000}]},
      {"name": "tower", "kind": "building", "bytes": 4194304,
        "place": {"x": 200, "y": 40, "height": 40}, "visible": [[5000, 10000]],
        "loads": [{"requested": 4800, "started": 5000, "loaded": 6200}]},
      {"name": "well", "kind": "prop", "bytes": 2097152,
        "place": {"x": 160, "y": -20}, "visible": [[0, 2000], [7100, 7300]],
        "loads": [
          {"requested": 0, "started": 0, "loaded": 0, "dropped": 5500},
          {"requested": 7000, "started": 7000, "loaded": 7400}]},
      {"name": "cart", "kind": "prop", "bytes": 1048576, "visible": [[4000, 4500]],
        "loads": [{"requested": 2500, "started": 3500, "loaded": 3600, "dropped": 9500}]}
    ]
  }
  `

// A route with nothing along it.
pub const desert =
  `{"route": [{"time": 0, "x": 0, "y": 0}, {"time": 1000, "x": 0, "y": 0}], "assets": []}`
