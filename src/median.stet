// The median of some readings, which gives a log's ambient and a measured plateau.
import ./units { Celsius, Reading }

// Fewer than half of the readings are below the median, and at least half aren't above it.
pub spec fn is_median(middle: Celsius, readings: [Reading]) -> Bool {
  2 * readings.count(reading => reading < middle) < readings.size
    and 2 * readings.count(reading => reading <= middle) >= readings.size
}

// Returns the lower of the two in the middle if there's an even number, and none if there are none.
pub fn median_of(readings: [Reading]) -> Reading? {
  claim if result is some(middle) { is_median(middle, readings) } else { readings.is_empty() }

  readings.sorted().get((readings.size - 1) / 2)
}
