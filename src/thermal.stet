// The lumped thermal model, and its least-squares fit to a warm-up.
//
// The engine is one lump that gains heat steadily, and loses it in proportion to how far it is
// above ambient: dT/dt = heating - cooling * (T - ambient).
import extra/dual { Dual, Elementary }
import ./coolant_log { Sample }
import ./units { Ambient }

// Temperatures are in °C, `heating` is in °C a second, and `cooling` is a rate per second.
pub data Fit { ambient: F64, start: F64, heating: F64, cooling: F64, rms_error: F64 }

// Returns the temperature at which the model levels off. Returns none if the samples, which last
// for `span`, cover less than one time constant, since so straight a curve could end anywhere.
pub fn Fit.plateau(self, span: Duration) -> F64? {
  if @cooling * span.float_seconds() >= 1.0 { @ambient + @heating / @cooling } else { none }
}

// The unknowns are the start, the heating and the cooling, in that order.
type Vector = [F64; 3]
type Matrix = [Vector; 3]

// The solution of the model's equation.
fn temperature<T: Elementary>(unknowns: [T; 3], ambient: F64, seconds: F64) -> T {
  [start, heating, cooling] = unknowns
  first_slope = heating - cooling * (start - ambient)
  decay = cooling * seconds

  // This is (1 - e^-decay) / decay, which needs its series near 0.
  slowing = if decay.real().abs() < 1e-6 { 1.0 - decay * 0.5 } else { -(-decay).expm1() / decay }
  start + first_slope * slowing * seconds
}

// The squared error at a guess, with the normal equations for a Gauss-Newton step from there.
type Trial { guess: Vector, squared_error: F64, curvature: Matrix, descent: Vector }

fn evaluate(guess: Vector, samples: [Sample], ambient: F64) -> Trial {
  var trial = Trial { guess, squared_error: 0.0, curvature: [[0.0; 3]; 3], descent: [0.0; 3] }
  unknowns = Dual.variables(guess)
  for sample in samples {
    predicted = temperature(unknowns, ambient, sample.at.float_seconds())
    residual = F64(sample.coolant) - predicted.v
    trial.squared_error += residual * residual
    for row in 0..3 {
      trial.descent[row] += predicted.d[row] * residual
      for column in 0..3 {
        trial.curvature[row][column] += predicted.d[row] * predicted.d[column]
      }
    }
  }

  trial
}

fn determinant(matrix: Matrix) -> F64 {
  [a, b, c] = matrix
  a[0] * (b[1] * c[2] - b[2] * c[1])
    - a[1] * (b[0] * c[2] - b[2] * c[0])
    + a[2] * (b[0] * c[1] - b[1] * c[0])
}

// Solves the damped normal equations by Cramer's rule. More damping gives a shorter step.
fn Trial.next_guess(self, damping: F64) -> Vector {
  var damped = @curvature, guess = @guess
  for i in 0..3 { damped[i][i] *= 1.0 + damping }
  for i in 0..3 {
    var replaced = copy damped
    replaced[i] = @descent  // The matrix is symmetric, so a row can stand for a column.
    guess[i] += determinant(replaced) / determinant(damped)
  }

  guess
}

// Guesses that the last sample is on the plateau, three time constants in.
fn first_guess(first: Sample, last: Sample, ambient: F64) -> Vector {
  cooling = 3.0 / last.at.float_seconds()
  [F64(first.coolant), cooling * (F64(last.coolant) - ambient), cooling]
}

const max_steps = 200

// Fits the model by the Levenberg-Marquardt method.
pub fn fit(samples: [Sample], ambient: Ambient) -> Fit {
  require samples.size >= 2, samples[samples.size - 1].at > 0s

  claim identical(result.ambient, F64(ambient))

  air = F64(ambient)
  var best = evaluate(first_guess(samples[0], samples[samples.size - 1], air), samples, air)
  var damping = 1e-3
  for _ in 0..max_steps {
    trial = evaluate(best.next_guess(damping), samples, air)

    // A step that overflowed has an error of NaN or infinity, so it's never taken.
    if trial.squared_error < best.squared_error {
      has_converged = trial.squared_error > best.squared_error * (1.0 - 1e-10)
      best = trial
      if has_converged { break }
      damping /= 10.0
    } else {
      damping *= 10.0
      if damping > 1e9 { break }
    }
  }

  [start, heating, cooling] = best.guess
  rms_error = (best.squared_error / F64(samples.size)).sqrt()
  Fit { ambient: air, start, heating, cooling, rms_error }
}
