// The recording that's open, and what has been found in it.
import ../files/reader
import ../rules/arrivals { find_arrivals }
import ../rules/recording { Recording }
import ../rules/spans { Ms }
import ../sample/streamer

pub var recording = sample()

// A drop counts as too soon if the asset is needed again within this time.
pub var grace: Ms = 5000

pub live arrivals = find_arrivals(@recording.catalog, @grace)

pub fn sample() -> Recording {
  reader.check(streamer.record()) catch _ { panic("the sample is tested to be valid") }
}

pub fn set_grace(ms: Ms) { @grace = ms }

pub fn open(take opened: Recording) { @recording = opened }
