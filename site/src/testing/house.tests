// A recording of one house, for the tests that differ only in how it was loaded. The route lasts a
// minute, and the house takes 1 MiB and is in view from 10 s until 20 s.

// `others` is any more assets, each with a comma before it.
pub fn house(loads: Str, others: Str = "") -> Text {
  route = `[{"time": 0, "x": 0, "y": 0}, {"time": 60000, "x": 600, "y": 0}]`
  facts = `"name": "house", "bytes": 1048576, "visible": [[10000, 20000]]`
  "\{\"route\": {route}, \"assets\": [\{{facts}, \"loads\": [{loads}]}{others}]}"
}
