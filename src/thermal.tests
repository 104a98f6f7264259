import ./engines { Engine, log_of }

type Rise = Int where 30 <= it <= 150
type TimeConstant = Int where 60 <= it <= 600

test "the fit recovers an engine's plateau and time constant" (
  ambient: Ambient,
  rise: Rise,
  time_constant: TimeConstant,
) {
  found = fit(Engine { ambient, rise, time_constant }.drive(25m).samples, ambient)
  plateau = found.plateau(25m) else panic("the log covers over two time constants")
  expect (plateau - F64(ambient) - F64(rise)).abs() < 1.0
  expect (found.cooling * F64(time_constant) - 1.0).abs() < 0.1
  expect found.rms_error < 0.6
}

test "the plateau is found before the log gets there" {
  found = fit(Engine { ambient: 0, rise: 70, time_constant: 400 }.drive(10m).samples, 0)
  expect found.plateau(10m) is some(plateau) and (plateau - 70.0).abs() < 1.0
}

test "a straight or steepening climb has no plateau" {
  straight = fit(log_of(List.filled_by(30, i => 2 * i)).samples, 0)
  expect straight.plateau(290s) is none
  expect (straight.heating - 0.2).abs() < 1e-6
  expect fit(log_of(List.filled_by(30, i => i * i / 10)).samples, 0).plateau(290s) is none
}

test "two samples are fitted exactly" { expect fit(log_of([5, 90]).samples, 5).rms_error < 1e-6 }

test "any readings give a finite fit" (first: u8, second: u8, rest: List<u8>, ambient: Ambient) {
  var readings = rest.map(byte => Int(byte) - 40)
  readings.extend([Int(first) - 40, Int(second) - 40])
  found = fit(log_of(readings).samples, ambient)
  expect [found.start, found.heating, found.cooling, found.rms_error].all(x => x.is_finite())
}
