// The lumped thermal model, and its least-squares fit to a warm-up.
//
// The engine is one lump that gains heat steadily, and loses it in proportion to how far it is
// above ambient: dT/dt = heating - cooling * (T - ambient).
import extra/dual { Dual, Elementary }
import ./coolant_log { Sample }
import ./units { Ambient }

// Temperatures are in °C, `heating` is in °C a second, and `cooling` is a rate per second.
pub data Fit { ambient: F64, start: F64, heating: F64, cooling: F64, rms_error: F64 }

// Returns the temperature at which the model levels off. Returns none if the samples, which last
// for `span`, cover less than one time constant, since so straight a curve could end anywhere.
pub fn Fit.plateau(self, span: Duration) -> F64? {
  if @cooling * span.float_seconds() >= 1.0 { @ambient + @heating / @cooling } else { none }
}

// The unknowns are the start, the heating and the cooling, in that order.
type Vector = [F64; 3]
type Matrix = [Vector; 3]

// The solution of the model's equation.
fn temperature<T: Elementary>(unknowns: [T; 3], ambient: F64, seconds: F64) -> T {
  [start, heating, cooling] = unknowns
  first_slope = heating - cooling * (start - ambient)
  decay = cooling * seconds

  // This is (1 - e^-decay) / decay, which needs its series near 0.
  slowing = if decay.real().abs() < 1e-6 { 1.0 - decay * 0.5 } else { -(-decay).expm1() / decay }
  start + first_slope * slowing * seconds
}

// The squared error at a guess, with the normal equations for a Gauss-Newton step from there.
type Trial { guess: Vector, squared_error: F64, curvature: Matrix, descent: Vector }

fn evaluate(guess: Vector, samples: [Sample], ambient: F64) -> Trial {
  claim identical(result.guess, guess)

  var trial = Trial { guess, squared_error: 0.0, curvature: [[0.0; 3]; 3], descent: [0.0; 3] }
  unknowns = Dual.variables(guess)
  for sample in samples {
    predicted = temperature(unknowns, ambient, sample.at.float_seconds())
    residual = F64(sample.coolant) - predicted.v
    trial.squared_error += residual * residual
    for row in 0..3 {
      trial.descent[row] += predicted.d[row] * residual
      for column in 0..3 {
        trial.curvature[row][column] += predicted.d[row] * predicted.d[column]
      }
    }
  }

  trial
}

fn determinant(matrix: Matrix) -> F64 {
  [a, b, c] = matrix
  a[0] * (b[1] * c[2] - b[2] * c[1])
    - a[1] * (b[0] * c[2] - b[2] * c[0])
    + a[2] * (b[0] * c[1] - b[1] * c[0])
}

// Solves the damped normal equations by Cramer's rule. More damping gives a shorter step.
fn Trial.next_guess(self, damping: F64) -> Vector {
  var damped = @curvature, guess = @guess
  for i in 0..3 { damped[i][i] *= 1.0 + damping }
  for i in 0..3 {
    var replaced = copy damped
    replaced[i] = @descent  // The matrix is symmetric, so a row can stand for a column.
    guess[i] += determinant(replaced) / determinant(damped)
  }

  guess
}

// Guesses that the last sample is on the plateau, three time constants in.
fn first_guess(first: Sample, last: Sample, ambient: F64) -> Vector {
  cooling = 3.0 / last.at.float_seconds()
  [F64(first.coolant), cooling * (F64(last.coolant) - ambient), cooling]
}

// Returns the best trial that has this cooling. The model is linear in the other two unknowns, so
// one step finds them.
fn best_with_cooling(cooling: F64, samples: [Sample], ambient: F64) -> Trial {
  flat = evaluate([ambient, 0.0, cooling], samples, ambient)
  (a, b, c) = (flat.curvature[0][0], flat.curvature[0][1], flat.curvature[1][1])
  above_ambient = (c * flat.descent[0] - b * flat.descent[1]) / (a * c - b * b)
  heating = (a * flat.descent[1] - b * flat.descent[0]) / (a * c - b * b)
  evaluate([ambient + above_ambient, heating, cooling], samples, ambient)
}

const max_surveyed = 500

// How many time constants a log might cover. A negative number is for a climb that steepens, and
// below -16 there would be too few digits left to tell the start from the heating.
const surveyed_decays = [
  -16.0, -8.0, -4.0, -2.0, -1.0, -0.5, 0.5, 1.0, 2.0, 4.0, 8.0, 16.0, 32.0, 64.0, 128.0, 256.0,
  512.0, 1024.0,
]

// Returns the best of a straight line and those curves, if it's better than `found`. It goes by
// just some of a long log's samples, so that the survey takes next to no time.
fn better_guess(found: Vector, samples: [Sample], ambient: F64) -> Vector? {
  span = samples[samples.size - 1].at.float_seconds()
  stride = samples.size.ceil_div(max_surveyed)
  surveyed = List.filled_by(samples.size.ceil_div(stride), i => samples[i * stride])
  var best = best_with_cooling(0.0, surveyed, ambient)
  for decay in surveyed_decays {
    trial = best_with_cooling(decay / span, surveyed, ambient)
    if trial.squared_error < best.squared_error { best = trial }
  }

  if best.squared_error < evaluate(found, surveyed, ambient).squared_error {
    best.guess
  } else {
    none
  }
}

const max_steps = 200

// Improves a guess by the Levenberg-Marquardt method, until no small change would help.
fn refine(guess: Vector, samples: [Sample], ambient: F64) -> Trial {
  claim identical(result, evaluate(result.guess, samples, ambient))

  var best = evaluate(guess, samples, ambient), damping = 1e-3
  for _ in 0..max_steps {
    trial = evaluate(best.next_guess(damping), samples, ambient)

    // A step that overflowed has an error of NaN or infinity, so it's never taken.
    if trial.squared_error < best.squared_error {
      has_converged = trial.squared_error > best.squared_error * (1.0 - 1e-10)
      best = trial
      if has_converged { break }
      damping /= 10.0
    } else {
      damping *= 10.0
      if damping > 1e9 { break }
    }
  }

  best
}

// Finds the curve with the least squared error. That it's the least is only tested.
pub fn fit(samples: [Sample], ambient: Ambient) -> Fit {
  require samples.size >= 2, samples[samples.size - 1].at > 0s

  // The fit is for this ambient, and its error is that of its own curve on all of these samples.
  claim identical(result.ambient, F64(ambient))
  claim {
    own = evaluate([result.start, result.heating, result.cooling], samples, F64(ambient))
    identical(result.rms_error, (own.squared_error / F64(samples.size)).sqrt())
  }

  air = F64(ambient)
  var best = refine(first_guess(samples[0], samples[samples.size - 1], air), samples, air)

  // If the engine started late, that can settle on a sudden step to a low plateau, which would pass
  // for a stuck thermostat. So it has to beat the best of a wide range of curves too.
  if better_guess(best.guess, samples, air) is some(guess) {
    rival = refine(guess, samples, air)
    if rival.squared_error < best.squared_error { best = rival }
  }

  [start, heating, cooling] = best.guess
  rms_error = (best.squared_error / F64(samples.size)).sqrt()
  Fit { ambient: air, start, heating, cooling, rms_error }
}
