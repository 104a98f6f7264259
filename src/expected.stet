// How long a healthy engine may take to warm up.
//
// The yardstick is a slow but sound engine, as one lump of heat that starts at ambient. With its
// thermostat shut, it warms at (full_rise - rise) / time_constant, where rise is how far it is
// above ambient.
import ./units { Ambient, Celsius, Opening }

const time_constant_ms = 1_500_000
const full_rise: Celsius = 200

// Returns the time from ambient to the opening temperature, rounded up to a second.
pub fn warm_up_time(ambient: Ambient, opening: Opening) -> Duration {
  claim result == whole_seconds_of(climb_ms(opening.units - ambient.units))

  // The closed form is a logarithm. Adding up whole milliseconds instead lets us prove that
  // rounding never makes a colder day quicker.
  var total_ms = 0
  for tenth in 0..opening.units - ambient.units {
    invariant total_ms == climb_ms(tenth)

    total_ms += time_constant_ms / (full_rise.units - tenth)
  }

  total_ms.ceil_div(1000) * 1s
}

spec fn whole_seconds_of(ms: Int) -> Duration { min(ms, 1 << 40).ceil_div(1000) * 1s }

// The time to climb this many tenths of a degree above ambient.
spec fn climb_ms(tenths: Int) -> Int {
  claim 0 <= result <= max(tenths, 0) * time_constant_ms

  if tenths <= 0 { return 0 }
  climb_ms(tenths - 1) + time_constant_ms / max(full_rise.units - (tenths - 1), 1)
}

pub proof fn colder_is_never_quicker(cold: Ambient, mild: Ambient, opening: Opening) {
  require cold <= mild

  claim warm_up_time(cold, opening) >= warm_up_time(mild, opening)
}
