import random
import ./engines { Engine, log_of }
import ./units { Reading }

type Rise = Int where 30 <= it <= 150
type TimeConstant = Int where 60 <= it <= 600

test "the fit recovers an engine's plateau and time constant" (
  ambient: Ambient,
  rise: Rise,
  time_constant: TimeConstant,
) {
  found = fit(Engine { ambient, rise, time_constant }.drive(25m).samples, ambient)
  plateau = found.plateau(25m) else panic("the log covers over two time constants")
  expect (plateau - F64(ambient) - F64(rise)).abs() < 1.0
  expect (found.cooling * F64(time_constant) - 1.0).abs() < 0.1
  expect found.rms_error < 0.6
}

test "the plateau is found before the log gets there" {
  found = fit(Engine { ambient: 0, rise: 70, time_constant: 400 }.drive(10m).samples, 0)
  expect found.plateau(10m) is some(plateau) and (plateau - 70.0).abs() < 1.0
}

test "a straight or steepening climb has no plateau" {
  straight = fit(log_of(List.filled_by(30, i => 2 * i)).samples, 0)
  expect straight.plateau(290s) is none
  expect (straight.heating - 0.2).abs() < 1e-6
  expect fit(log_of(List.filled_by(30, i => i * i / 10)).samples, 0).plateau(290s) is none
}

test "two samples are fitted exactly" { expect fit(log_of([5, 90]).samples, 5).rms_error < 1e-6 }

test "any readings give a finite fit" (first: u8, second: u8, rest: List<u8>, ambient: Ambient) {
  var readings = rest.map(byte => Int(byte) - 40)
  readings.extend([Int(first) - 40, Int(second) - 40])
  found = fit(log_of(readings).samples, ambient)
  expect [found.start, found.heating, found.cooling, found.rms_error].all(x => x.is_finite())
}

fn mean(values: [F64]) -> F64 {
  var total = 0.0
  for value in values { total += value }
  total / F64(values.size)
}

// The RMS error of the best curve `plateau + height * e^(-cooling * t)`, by linear regression.
fn least_error_at(cooling: F64, samples: [Sample]) -> F64 {
  xs = samples.map(sample => (-cooling * sample.at.float_seconds()).exp())
  ys = samples.map(sample => F64(sample.coolant))
  (mean_x, mean_y) = (mean(xs), mean(ys))
  height = mean(List.filled_by(xs.size, i => (xs[i] - mean_x) * (ys[i] - mean_y)))
    / mean(xs.map(x => (x - mean_x).powi(2)))
  mean(List.filled_by(xs.size, i => (mean_y + height * (xs[i] - mean_x) - ys[i]).powi(2))).sqrt()
}

// The RMS error of a fit's own curve, with the equation solved in the textbook way.
fn error_of(found: Fit, samples: [Sample]) -> F64 {
  level = found.ambient + found.heating / found.cooling
  squares = samples.map(sample => {
    seconds = sample.at.float_seconds()
    curve = if found.cooling.abs() < 1e-10 {
      found.start + found.heating * seconds  // The level is too far off to subtract from.
    } else {
      level + (found.start - level) * (-found.cooling * seconds).exp()
    }

    (curve - F64(sample.coolant)).powi(2)
  })

  mean(squares).sqrt()
}

// A drive that the model can't match exactly. The engine starts late, and its load changes.
data RoughDrive { ambient: Ambient, wait: Count, first: Stretch, second: Stretch, noise: Noise }
data Stretch { count: Count, rise: Rise, time_constant: TimeConstant }
type Count = Int where 0 <= it <= 40
type Noise = Int where 0 <= it <= 3

// Logs whole degrees every 30 seconds.
fn RoughDrive.samples(self, seed: u16) -> List<Sample> {
  var degrees = F64(@ambient), curve = List.filled(@wait + 3, F64(@ambient))
  for stretch in [@first, @second] {
    level = F64(@ambient) + F64(stretch.rise)
    for _ in 0..stretch.count {
      for _ in 0..30 { degrees += (level - degrees) / F64(stretch.time_constant) }
      curve.push(degrees)
    }
  }

  var rng = random.new(seed)
  List.filled_by(curve.size, i => {
    noisy = curve[i] + F64(rng.between(-@noise, @noise))
    Sample { at: i * 30s, coolant: Reading(noisy.round().to_int_clamped(-60, 215)) }
  })
}

test "no other warm-up curve is closer to the readings than the fit" (
  drive: RoughDrive,
  seed: u16,
) {
  samples = drive.samples(seed)
  if not samples.any(sample => sample.coolant >= samples[0].coolant + 10) { return }
  found = fit(samples, drive.ambient)
  span = samples[samples.size - 1].at.float_seconds()
  expect (found.rms_error - error_of(found, samples)).abs() < 0.01
  for step in -20..=20 {
    expect found.rms_error < least_error_at((10.0).pow(F64(step) / 10.0) / span, samples) + 0.01
  }
}
