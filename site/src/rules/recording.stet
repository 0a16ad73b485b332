// A recording that has been checked, with all that's worked out from it just once.
import ./asset { Asset, AssetId, ByteCount }
import ./catalog { Catalog }
import ./curve { Curve, Step, level }
import ./memory { held_bytes, in_use_bytes, unseen_at }
import ./route { Route }
import ./spans { Ms, Span }

// How many of a file's loads have `loaded`, and how many of those have no `started`.
pub data LoadCounts { loaded: Int = 0, without_start: Int = 0 }

pub type Recording {
  pub readonly name: Text,
  // The first and last times that the recording mentions.
  pub readonly start: Ms,
  pub readonly end: Ms,
  pub readonly budget: ByteCount?,
  pub readonly route: Route,
  pub readonly catalog: Catalog,
  pub readonly load_counts: LoadCounts,
  pub readonly memory: Curve,
  pub readonly memory_in_use: Curve,
}
  claim @start < @end
  claim every time: Int {
    level(@memory.steps, time) == held_bytes(@catalog.assets, time)
  }
  claim every time: Int {
    level(@memory_in_use.steps, time) == in_use_bytes(@catalog.assets, time)
  }

pub fn Recording.new(
  name: Str,
  start: Ms,
  end: Ms,
  budget: ByteCount?,
  take route: Route,
  take catalog: Catalog,
  load_counts: LoadCounts,
) -> Recording {
  require start < end
  claim result.start == start and result.end == end and result.budget == budget
  claim identical(result.catalog.assets, (old catalog).assets)

  Recording {
    name,
    start,
    end,
    budget,
    route,
    memory: memory.total_curve(catalog.assets),
    memory_in_use: memory.in_use_curve(catalog),
    catalog,
    load_counts,
  }
}

pub fn Recording.asset(self, id: AssetId) -> read Asset { @catalog.assets[id] }

// What's unfinished runs a millisecond past the end, which mustn't count toward how long it took.
pub fn Recording.recorded_part(self, span: Span) -> Span {
  span.overlap(Span { from: @start, to: @end })
}

// The figure that the page shows for an instant.
pub fn Recording.memory_at(self, time: Int) -> Int {
  claim result == held_bytes(@catalog.assets, time)

  @memory.at(time)
}

// The figure beside the chart, which is exactly what the list of unseen assets adds up to.
pub fn Recording.unseen_bytes_at(self, time: Int) -> Int {
  claim if unseen_at(@catalog, time) returns list {
    result == list.sum(unseen => Int(unseen.bytes))
  }

  @memory.at(time) - @memory_in_use.at(time)
}

// Like any span, a recording leaves out its end. Every sighting has stopped by then, so all of
// memory would seem to be unseen.
pub fn Recording.last_instant(self) -> Ms { @end - 1 }

// Where the playhead goes for a time. It reaches each instant of the recording, and no other.
pub fn Recording.nearest_instant(self, time: Int) -> Ms {
  claim @start <= result < @end
  claim if @start <= time < @end { result == time }

  time.clamp(@start, @last_instant())
}

// The highest that a total gets at an instant that the playhead can reach.
pub fn Recording.peak_of(self, curve: Curve) -> Step { curve.peak(Span { from: @start, to: @end }) }

// The figure in the heading.
pub fn Recording.peak(self) -> Step {
  claim @start <= result.time < @end and held_bytes(@catalog.assets, result.time) == result.bytes
  claim every time in @start..@end { held_bytes(@catalog.assets, time) <= result.bytes }

  @peak_of(@memory)
}
