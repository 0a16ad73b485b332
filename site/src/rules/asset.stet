// One asset, and what the engine did with it during a recording.
import ./route { Point }
import ./spans { Ms, Span, Spans }

// The limit is about a petabyte. The reader also limits the sum, so that it can't overflow.
pub type ByteCount = Int where 0 <= it <= 1 << 50

// An asset's position in its recording's list.
pub type AssetId = Size

// One trip through memory. A phase that was never reached is empty, so a request that was canceled
// in the queue has `started == loaded == dropped`.
pub data Load {
  requested: Ms,
  started: Ms,
  loaded: Ms,
  dropped: Ms,
  // The file has `loaded` and no `started`, so what counts as loading may have been the queue.
  is_start_assumed: Bool = false,
  // The file has no `dropped`, so the one here is only a time after the recording's end.
  is_never_dropped: Bool = false,
} where requested <= started <= loaded <= dropped and (started == requested or not is_start_assumed)

pub fn Load.queued(self) -> Span { Span { from: @requested, to: @started } }

pub fn Load.loading(self) -> Span { Span { from: @started, to: @loaded } }

pub fn Load.usable(self) -> Span { Span { from: @loaded, to: @dropped } }

// Memory is taken as the load starts, since the bytes need somewhere to go.
pub fn Load.held(self) -> Span { Span { from: @started, to: @dropped } }

pub fn Load.is_finished(self) -> Bool { @loaded < @dropped }

// When it would have loaded if it had started as soon as it was requested. For a load that never
// finished, this is only the earliest that it could have.
pub fn Load.loaded_without_queue(self) -> Int { @requested + (@loaded - @started) }

// An asset isn't requested again until it has been dropped.
pub type Loads = List<Load>
  where every next in 1..it.size { it[next - 1].dropped <= it[next].requested }

// The box that an asset takes up in the world, in meters. `x` and `y` are the middle of its base.
pub data Place { x: F64, y: F64, width: F64, depth: F64, height: F64 }

pub fn Place.middle(self) -> Point { Point { x: @x, y: @y } }

pub fn Place.has(self, point: Point) -> Bool {
  (point.x - @x).abs() <= @width / 2.0 and (point.y - @y).abs() <= @depth / 2.0
}

// The corners of its base, counterclockwise from the southwest.
pub fn Place.corners(self) -> List<Point> {
  [(-0.5, -0.5), (0.5, -0.5), (0.5, 0.5), (-0.5, 0.5)].map(((east, north)) => Point {
    x: @x + east * @width,
    y: @y + north * @depth,
  })
}

pub data Asset {
  name: Text,
  kind: Text = "",
  bytes: ByteCount,
  needs: List<AssetId> = [],
  loads: Loads = [],
  visible: Spans,
  place: Place? = none,
}

pub fn Asset.is_held(self, time: Int) -> Bool {
  @loads.any(load => load.started <= time < load.dropped)
}

pub fn Asset.is_loaded(self, time: Int) -> Bool {
  @loads.any(load => load.loaded <= time < load.dropped)
}

pub fn Asset.held_spans(self) -> Spans {
  claim every time: Int { result.has(time) == @is_held(time) }

  Spans.of(@loads.map(load => load.held()))
}

pub fn Asset.loaded_spans(self) -> Spans {
  claim every time: Int { result.has(time) == @is_loaded(time) }

  Spans.of(@loads.map(load => load.usable()))
}
