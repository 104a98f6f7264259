// Simulated engines, which step the heat balance and share nothing with the fitted formula.
import random
import ./coolant_log { AmbientReading, CoolantLog, Sample }
import ./parking
import ./reader/log_file
import ./settings { Settings }
import ./units { Ambient, Celsius, Reading }

pub data Engine {
  ambient: Ambient,
  rise: Int,              // how far above ambient it would level off
  time_constant: Int,     // in seconds
  holds_at: F64 = 215.0,  // where a working thermostat stops the rise
  starts_at: Int = 0,     // in seconds from the first sample
}

// A thermostat that's stuck open, so that the coolant levels off at 62 °C.
pub const stuck = Engine { ambient: -8, rise: 70, time_constant: 300 }

// The mornings that most tests draw from.
pub type Weather = Ambient where -40 <= it <= 40

// A rise that may leave an engine stuck, sound or overheating.
pub type Rise = Int where 40 <= it <= 160

// A number of five-second steps into a 25-minute drive.
pub type Parked = Int where 1 <= it <= 299

pub type StartTenths = Int where 0 <= it <= 20_000_000_000  // Some dongles count from 1970.

// Logs whole degrees every five seconds, as a dongle does.
pub fn Engine.drive(self, time: Duration) -> CoolantLog {
  var samples = List<Sample>(), degrees = F64(@ambient)
  for second in 0..=time.seconds() {
    if second % 5 == 0 {
      samples.push(Sample {
        at: second * 1s,
        coolant: Reading(degrees.round().to_int_clamped(-60, 215)),
      })
    }

    if second < @starts_at { continue }
    degrees += (F64(@ambient) + F64(@rise) - degrees) / F64(@time_constant)
    degrees = min(degrees, @holds_at)
  }

  with_ambient(CoolantLog { samples }, @ambient)
}

// The same log with just this ambient reading, in its first sample's row.
pub fn with_ambient(log: CoolantLog, ambient: Reading?) -> CoolantLog {
  degrees = ambient else return CoolantLog { ..log, ambients: [] }
  CoolantLog { ..log, ambients: [AmbientReading { degrees, samples_so_far: 1 }] }
}

pub fn column_median(log: CoolantLog) -> Reading? { parking.logged_ambient(log, Settings {}) }

pub fn Engine.csv(self, time: Duration) -> Text {
  rows = @drive(time).samples.map(sample => "{sample.at.seconds()},{sample.coolant},{@ambient}\n")
  "time,coolant,ambient\n" + rows.join("")
}

// A log with one reading every ten seconds.
pub fn log_of(readings: [Int]) -> CoolantLog {
  CoolantLog {
    samples: List.filled_by(readings.size, i => Sample {
      at: i * 10s,
      coolant: Reading(readings[i]),
    }),
  }
}

// Readings for `log_of`. This reaches 82 °C at 4:40, and its last reading is 87 °C, at 4:50.
pub fn quick_climb() -> List<Int> { List.filled_by(30, i => 3 * i) }

// This one is too straight for the model to find a plateau. Its last reading is 70 °C, at 20:00.
pub fn steady_climb() -> List<Int> { List.filled_by(121, i => 10 + i / 2) }

pub type Noise = Int where 0 <= it <= 2
pub type Percent = Int where 0 <= it <= 30

// A cheap dongle, whose readings are off by up to `noise` degrees, and are sometimes strays.
pub data Dongle { noise: Noise, strays: Percent, has_ambient: Bool, seed: u16 }

// Writes the log as CSV, and reads it back. At most two of any five readings are strays.
pub fn Dongle.record(self, log: CoolantLog) -> CoolantLog {
  var rng = random.new(@seed), strays = List<Bool>(), text = "time,coolant,ambient\n"
  for sample in log.samples {
    is_stray = rng.below(100) < @strays and strays.last_items(4).count(was => was) < 2
    strays.push(is_stray)
    coolant = if is_stray {
      Celsius(if rng.chance(0.5) { -40 } else { 215 })
    } else {
      sample.coolant + Celsius(rng.between(-@noise, @noise))
    }

    ambient = if @has_ambient and column_median(log) is some(air) { "{air}" } else { "" }
    text.add("{sample.at.seconds()},{coolant},{ambient}\n")
  }

  log_file.parse(text)
}
