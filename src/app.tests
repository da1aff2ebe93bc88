import random
import ./bench
import ./plan { RouteNumbers }

// A crowded table with a second source, whose splitters have many routes between them.
fn busy_app(seed: Int) -> App {
  var layout = bench.random_table(seed)
  for row in 2..=12 {
    layout.add(bench.mount("S2", 2, row, 0, bench.pair)) catch _ { continue }
  }

  App(Plan(layout))
}

// The names of the source and the meeting point.
fn App.compared_names(self) -> (Text, Text)? {
  :paths(paths) = @comparison.value else return none
  ("{@light.layout.mounts[paths.source].name}", "{@light.layout.mounts[paths.meeting].name}")
}

test "the chosen routes last while the same two mounts are compared, and come back with them" {
  var kept = 0, dropped = 0, brought_back = 0
  for seed in 0..1200 {
    var app = busy_app(seed), rng = random.new(u32(seed))

    // The routes that were chosen when each point of the history was last left.
    var left_with = Map<Int, RouteNumbers>()
    for _ in 0..60 {
      app.change_route(if rng.below(2) == 0 { :a } else { :b }, is_longer: true)
      (names, numbers) = (app.compared_names(), app.plan.route_numbers)
      left_with[app.history.past.size] = numbers
      for _ in 0..rng.below(4) { app.jump(is_backward: rng.below(2) == 0) }
      action = rng.below(8)
      match action {
        0 => app.undo()
        1 => app.redo()
        2 => app.remove()
        3 => app.turn(is_clockwise: true)
        else => app.mark()
      }

      if app.compared_names() == names {
        expect app.plan.route_numbers == numbers
        if numbers != RouteNumbers {} { kept += 1 }
      } else if action <= 1 {
        expect app.plan.route_numbers == left_with.get(app.history.past.size)
        if app.plan.route_numbers != RouteNumbers {} { brought_back += 1 }
      } else {
        expect app.plan.route_numbers == RouteNumbers {}
        if numbers != RouteNumbers {} { dropped += 1 }
      }
    }
  }

  expect kept > 100 and dropped > 100 and brought_back > 100
}

test "a bandwidth, a tolerance or a step changes no beam, length, verdict or choice of routes" (
  seed: u16,
  bandwidth: mounts.Bandwidth,
  tolerance: plan.Tolerance,
  step: plan.ChosenStep,
) {
  var app = busy_app(seed)
  for _ in 0..seed % 40 {
    app.jump(is_backward: false)
    if app.selected()?.part is some(:splitter(_)) { app.mark() }
  }

  app.change_route(:a, is_longer: true)
  (traced, compared) = (app.light.beams, app.comparison.value)
  app.set(:tolerance, "{tolerance}")
  app.set(:step, "{step}")
  for _ in app.plan.layout.mounts {
    app.jump(is_backward: false)
    if app.selected()?.part.bandwidth() is not none { app.set(:bandwidth, "{bandwidth}") }
  }

  expect app.plan.tolerance == tolerance and app.plan.layout.mounts[0].part.bandwidth() == bandwidth
  expect app.plan.chosen_step == step
  expect app.light.beams == traced and app.comparison.value == compared
}
