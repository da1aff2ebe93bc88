import ./mounts { Position, Travel }

fn Sweep.positions(self) -> List<Mm> { List.filled_by(@count(), index => @position(index)) }

// For 810 nm, on a slide that's passed once.
fn usual(position: Position, travel: Travel, bandwidth: Bandwidth = 10) -> Sweep? {
  around(Slide { travel, position }, 2000, Dip { color: :infrared, bandwidth }, 2, 0)
}

test "a sweep takes the same number of whole steps to each side" {
  sweep = usual(65.131, 100) else panic("there's a step")
  expect sweep.count() == 687 and sweep.step == 3 and not sweep.is_cut_short()
  expect [0, 343, 686].map(index => sweep.position(index)) == [64.102, 65.131, 66.160]
}

test "a position right at a stop is kept, and one a micrometer past it is left out" {
  whole = usual(1.029, 2.058) else panic("there's a step")
  expect whole.count() == 687 and not whole.is_cut_short()

  cut = usual(1.028, 2.056) else panic("there's a step")
  expect cut.count() == 685 and (cut.position(0), cut.position(684)) == (0.002, 2.054)
  expect (cut.past_front, cut.past_back) == (0.001, 0.001)
}

test "a slide with less travel than a step has one position" {
  expect usual(0.001, 0.002)?.positions() == [0.001]
}

expect usual(50, 100, 36.085)?.step == 1 and usual(50, 100, 36.086) is none

test "a width is given in the slide's travel, to a tenth of a micrometer" {
  expect Dip { color: :infrared, bandwidth: 10 }.width_in_travel(2000) == 14.4
  expect Dip { color: :infrared, bandwidth: 10 }.width_in_travel(4000) == 7.2
  expect Dip { color: :telecom, bandwidth: 0.1 }.width_in_travel(2000) == 5285.5
}

type Passes = Int where 1 <= it <= 5

// A plain version, which counts out the step and then the positions one at a time. Paths are in
// nanometers times the bandwidth's picometers, so that they're exact.
test "a sweep is the one that's worked out by hand" (
  slide: Slide,
  passes: Passes,
  dip: Dip,
  tolerance: Tolerance,
  typed: ChosenStep,
) {
  chosen: ChosenStep = each(0, typed)
  width = 44 * dip.color.nanometers.pow(2) * 1000 / 100
  micrometer = 1000 * dip.bandwidth.units
  var step = 0, steps = 0
  while 4 * (step + 1) * 2 * passes * micrometer <= width { step += 1 }
  found = around(slide, 2000 * passes, dip, tolerance, chosen)
  expect (found is none) == (step == 0)
  sweep = found else return

  if chosen != 0 { step = chosen }
  while steps * step * 2 * passes * micrometer < tolerance.units * micrometer + 2 * width {
    steps += 1
  }

  all = List.filled_by(2 * steps + 1, at => slide.position + Mm.units((at - steps) * step))
  expect sweep.positions() == all.filter(position => 0 <= position <= slide.travel)
  expect sweep.is_cut_short() == (sweep.count() < all.size)
  expect sweep.past_front == if all[0] < 0 { -all[0] } else { 0 }
  expect sweep.past_back
    == if all[2 * steps] > slide.travel { all[2 * steps] - slide.travel } else { 0 }
}
