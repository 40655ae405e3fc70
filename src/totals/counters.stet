// The two ways that a run's totals count things.
import ../completion { ByteCount }

// A level that rises and falls, and the highest that it has been.
pub data Gauge { level: i128 = 0, peak: i128 = 0 }

pub fn Gauge.add(edit self, change: Int) {
  @level += change
  @peak = max(@peak, @level)
}

// A count of chunks or of buffers, and of the bytes in them.
pub data Tally { bytes: ByteCount = 0, count: Int = 0 }

pub fn Tally.add(edit self, length: Int) {
  @bytes += length
  @count += 1
}
