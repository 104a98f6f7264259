// Temperatures and times, and how they're read and printed.

pub type Celsius = Decimal(1)

// A diagnostic port reports up to 215 °C.
pub type Reading = Celsius where -60 <= it <= 215
pub type Ambient = Celsius where -60 <= it <= 60
pub type Opening = Celsius where 65 <= it <= 110

// Rounds to the nearest tenth of a degree. Returns none for NaN or a huge number.
pub fn celsius(degrees: F64) -> Celsius? { Celsius.from_float(degrees, :half_even) }

// Prints minutes and whole seconds, as in 9:05.
pub fn minutes(time: Duration) -> Text {
  seconds = time.seconds()
  "{seconds / 60}:{(seconds % 60).zero_pad(2)}"
}

expect celsius(81.96) == Celsius(82)
expect celsius(1e300) is none
expect minutes(545.9s) == "9:05"
expect minutes(2h) == "120:00"
