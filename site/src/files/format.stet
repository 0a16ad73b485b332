// A recording as it's written in a JSON file. README.md describes each field.
import json { Json }

// This leaves room for the millisecond after the end, which is where unfinished things stop.
pub type Time = Int
  where 0 <= it < 1_000_000_000_000, "must be whole milliseconds since the recording began"

pub type Bytes = Int where 0 <= it <= 1 << 50, "must be a number of bytes, from 0 to a petabyte"
pub type Name = Text where not it.is_blank(), "can't be blank"
pub type Coordinate = F64 where -1e9 <= it <= 1e9, "must be within a billion of 0"
pub type Length = F64 where 0.0 < it <= 1e9, "must be above 0, and at most a billion"

pub data RecordingFile is Json {
  name: Text = "",
  budget: Bytes? = none,
  route: List<RoutePoint>,
  assets: List<AssetEntry>,
}

// `facing` is in degrees. Without it, the camera looks the way that it's going.
pub data RoutePoint is Json { time: Time, x: Coordinate, y: Coordinate, facing: Coordinate? = none }

pub data AssetEntry is Json {
  name: Name,
  kind: Text = "",
  bytes: Bytes,
  needs: List<Text> = [],
  place: PlaceEntry? = none,
  loads: List<LoadEntry> = [],
  visible: List<(Time, Time)> = [],
}

pub data PlaceEntry is Json {
  x: Coordinate,
  y: Coordinate,
  width: Length = 10.0,
  depth: Length = 10.0,
  height: Length = 10.0,
}

// An event that never happened is left out.
pub data LoadEntry is Json {
  requested: Time,
  started: Time? = none,
  loaded: Time? = none,
  dropped: Time? = none,
}

// What's wrong with a file, in a sentence for the person who opened it.
pub data Unreadable { reason: Text }
