import ./mounts { Glass }

// Sellmeier's equation for N-BK7.
fn refractive_index(micrometers: F64) -> F64 {
  square = micrometers * micrometers
  terms = [(1.03961212, 0.00600069867), (0.231792344, 0.0200179144), (1.01046945, 103.560653)]
  (1.0 + terms.sum(((b, c)) => b * square / (square - c))).sqrt()
}

test "the delay in glass follows from its dispersion" {
  color = each(Color.all)
  wavelength = F64(color.nanometers) / 1000.0
  slope = (refractive_index(wavelength + 1e-5) - refractive_index(wavelength - 1e-5)) / 2e-5
  group_index = refractive_index(wavelength) - wavelength * slope
  delay = glass_delay(:glass(Glass { thickness: 20 }), color)
  expect (F64(delay) - 20e6 * (group_index - 1.0)).abs() <= 10.0
}

expect between_holes(:southwest, 1) == (2 * pitch * pitch).isqrt()
expect between_holes(:west, 3) == 75_000_000
expect [in_mm(1499), in_mm(1500), in_mm(-1500)] == [0.001, 0.002, -0.002]
expect in_picoseconds(299_792_458).to_fixed(3) == "1000.000"
