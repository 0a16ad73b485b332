// Short ways to write a small recording.

pub const in_view = `, "visible": [[10000, 20000]]`

// A load is written as "requested/started/loaded/dropped", with a dash for what's left out. `more`
// is any more fields, each with a comma before it.
pub fn asset(name: Str, loads: [Str], mebibytes: Int = 1, more: Str = "") -> Text {
  events = ["requested", "started", "loaded", "dropped"]
  written = loads.map(load => {
    var fields = List<Text>()
    for at, time in load.split('/').list() {
      if time != "-" { fields.push("\"{events[at]}\": {time}") }
    }

    "\{{fields.join(", ")}}"
  })

  "\{\"name\": \"{name}\", \"bytes\": {mebibytes << 20}, \"loads\": [{written.join(", ")}]{more}}"
}

pub fn minute_of(assets: [Text], budget_mebibytes: Int? = none) -> Text {
  route = `[{"time": 0, "x": 0, "y": 0}, {"time": 60000, "x": 600, "y": 0}]`
  budget = budget_mebibytes.map(size => "\"budget\": {size << 20}, ") else ""
  "\{{budget}\"route\": {route}, \"assets\": [{assets.join(", ")}]}"
}
