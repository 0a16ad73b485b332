// Short ways for the rules' tests to write assets.
import ./asset { Asset, AssetId, ByteCount, Load }
import ./spans { Ms, Span, Spans }

pub fn load(requested: Ms, started: Ms, loaded: Ms, dropped: Ms) -> Load {
  Load { requested, started, loaded, dropped }
}

pub fn during(pairs: [(Ms, Ms)]) -> Spans { Spans.of(pairs.map(((from, to)) => Span { from, to })) }

pub fn make(
  loads: List<Load>,
  visible: [(Ms, Ms)] = [],
  needs: List<AssetId> = [],
  bytes: ByteCount = 1,
) -> Asset {
  Asset { name: "asset", bytes, needs, loads, visible: during(visible) }
}

// Generated assets have few times to choose from, so that their events often coincide.
type Pause = Int where 0 <= it <= 4

pub data Sketch {
  bytes: u8,
  needs: List<u8>,
  loads: List<(Pause, Pause, Pause, Pause)>,
  visible: List<(Pause, Pause)>,
}

// Nothing in a sketch happens after this.
pub const last_sketched = 48

pub fn from_sketches(sketches: [Sketch]) -> List<Asset> {
  var assets = List<Asset>()
  for id, sketch in sketches[..min(sketches.size, 6)] {
    needs: List<AssetId> = if id == 0 { [] } else { sketch.needs.map(need => Size(need % id)) }
    assets.push(
      make(
        sketched_loads(sketch),
        visible: sketched_sightings(sketch),
        needs: needs,
        bytes: sketch.bytes,
      )
    )
  }

  assets
}

fn sketched_loads(sketch: Sketch) -> List<Load> {
  var loads = List<Load>(), time = 0
  for (idle, wait, work, stay) in sketch.loads[..min(sketch.loads.size, 3)] {
    requested = time + idle
    time = requested + wait + work + stay
    loads.push(load(requested, requested + wait, requested + wait + work, time))
  }

  loads
}

fn sketched_sightings(sketch: Sketch) -> List<(Ms, Ms)> {
  var sightings = List<(Ms, Ms)>(), time = 0
  for (hidden, shown) in sketch.visible[..min(sketch.visible.size, 4)] {
    from = time + 2 * hidden
    time = from + shown
    sightings.push((from, time))
  }

  sightings
}

// Follows each dependency by hand.
pub fn slow_is_ready(assets: [Asset], id: AssetId, time: Int) -> Bool {
  assets[id].is_loaded(time)
    and Set.of(assets[id].needs).all(need => slow_is_ready(assets, need, time))
}
