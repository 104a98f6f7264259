expect units.minutes(warm_up_time(20, 82)) == "9:17"
expect units.minutes(warm_up_time(-10, 82)) == "15:24"

test "the expected time follows the model's closed form, at every ambient" {
  opening: Opening = each(65.0, 82.0, 110.0)
  for tenths in -600..=600 {
    ambient: Ambient = Celsius.units(tenths)
    exact = 1500.0 * (200.0 / (200.0 - F64(opening - ambient))).ln()
    expect (warm_up_time(ambient, opening).float_seconds() - exact).abs() < 4.0
  }
}
