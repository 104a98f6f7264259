// Simulated engines, which step the heat balance and share nothing with the fitted formula.
import ./coolant_log { CoolantLog, Sample }
import ./units { Ambient, Reading }

pub data Engine {
  ambient: Ambient,
  rise: Int,              // how far above ambient it would level off
  time_constant: Int,     // in seconds
  holds_at: F64 = 215.0,  // where a working thermostat stops the rise
}

// Logs whole degrees every five seconds, as a dongle does.
pub fn Engine.drive(self, time: Duration) -> CoolantLog {
  var samples = List<Sample>(), degrees = F64(@ambient)
  for second in 0..=time.seconds() {
    if second % 5 == 0 {
      samples.push(Sample {
        at: second * 1s,
        coolant: Reading(degrees.round().to_int_clamped(-60, 215)),
      })
    }

    degrees += (F64(@ambient) + F64(@rise) - degrees) / F64(@time_constant)
    degrees = min(degrees, @holds_at)
  }

  CoolantLog { samples, ambient: @ambient }
}

pub fn Engine.csv(self, time: Duration) -> Text {
  rows = @drive(time).samples.map(sample => "{sample.at.seconds()},{sample.coolant},{@ambient}\n")
  "time,coolant,ambient\n" + rows.join("")
}

// A log with one reading every ten seconds.
pub fn log_of(readings: [Int]) -> CoolantLog {
  CoolantLog {
    samples: List.filled_by(readings.size, i => Sample {
      at: i * 10s,
      coolant: Reading(readings[i]),
    }),
  }
}
