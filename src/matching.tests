import ./bench { hong_ou_mandel, mount, slide, table_with }
import ./grid
import ./light { Light }
import ./mounts { Glass, Mount }
import ./optics

// The routes of photons A and B that have these numbers.
fn routes_to(layout: Layout, meeting: Size, numbers: (Int, Int) = (1, 1)) -> (Route, Route)? {
  (a, b) = try optics.photons(layout.mounts[0])
  light = Light(layout)
  (
    (try routes.find(light, a, meeting, numbers.0)).route,
    (try routes.find(light, b, meeting, numbers.1)).route,
  )
}

fn verdict_for(mounts: [Mount]) -> Verdict {
  layout = table_with(mounts)
  (a, b) = routes_to(layout, 7) else panic("both photons arrive")
  judge(layout, a, b)
}

fn glass_at(column: grid.Column, row: grid.Row, thickness: mounts.Thickness) -> Mount {
  mount("G1", column, row, 0, :glass(Glass { thickness }))
}

test "the slide travels half of the difference, from where it stands" {
  expect verdict_for(hong_ou_mandel(slide(75, 20)))
    == :matchable(Move { slide: 1, to: 62.5, travel: 42.5 })
  expect verdict_for(hong_ou_mandel(slide(75, 70)))
    == :matchable(Move { slide: 1, to: 62.5, travel: -7.5 })
}

test "glass in one arm moves the match" {
  expect verdict_for(hong_ou_mandel(slide(75, 62.5)) + [glass_at(5, 10, 10)])
    == :matchable(Move { slide: 1, to: 65.131, travel: 2.631 })
}

test "a match right at the stop counts, and one just past it doesn't" {
  expect verdict_for(hong_ou_mandel(slide(62.5, 0)))
    == :matchable(Move { slide: 1, to: 62.5, travel: 62.5 })
  expect verdict_for(hong_ou_mandel(slide(62.5, 0)) + [glass_at(5, 10, 0.001)])
    == :out_of_range(Shortfall { slide: 1, travel: 62.501, excess: 0.001 })
}

fn through(mounts: [Size], air: Int) -> Route {
  Route {
    legs: mounts.map(index => routes.Leg { beam: 0, mount: index, air: 0, glass: 0 })
      + [routes.Leg { beam: 0, mount: 9, air: air * 1_000_000, glass: 0 }],
  }
}

fn two_slides() -> Layout {
  table_with([mount("T1", 1, 1, 8, slide(50, 5)), mount("T2", 1, 5, 8, slide(50, 25))])
}

test "a long slide is no help if it's already near the wrong stop" {
  expect judge(two_slides(), through([], 100), through([0], 120))
    == :out_of_range(Shortfall { slide: 0, travel: -10, excess: 5 })
}

test "if no slide can match, the one that comes nearest is named" {
  // T1 can come 5 mm forward, and T2 can go 25 mm back.
  expect judge(two_slides(), through([1], 100), through([0], 160))
    == :out_of_range(Shortfall { slide: 1, travel: 30, excess: 5 })

  // T1 can go 45 mm back, and T2 can come 25 mm forward.
  expect judge(two_slides(), through([1], 200), through([0], 100))
    == :out_of_range(Shortfall { slide: 0, travel: 50, excess: 5 })
}

test "of two slides that would do equally well, the first is advised" {
  expect judge(two_slides(), through([1], 100), through([0], 104))
    == :matchable(Move { slide: 0, to: 3, travel: -2 })
}

test "a slide that both photons go through can't match them" {
  expect judge(two_slides(), through([0], 100), through([0], each(100, 102))) == :no_slide
}

test "a slide that's passed twice travels half as far, and is chosen for that" {
  expect judge(two_slides(), through([1, 1], 100), through([0], 108))
    == :matchable(Move { slide: 1, to: 27, travel: 2 })
}

// Moves the slide as advised and traces the table again. Returns false if there's no advice.
fn follows_advice(layout: Layout, meeting: Size, numbers: (Int, Int)) -> Bool {
  (a, b) = routes_to(layout, meeting, numbers) else return false
  :matchable(move) = judge(layout, a, b) else return false
  :slide(stage) = layout.mounts[move.slide].part else panic("it's a slide")

  var moved = copy layout
  moved.replace(move.slide, Mount {
    ..layout.mounts[move.slide],
    part: slide(stage.travel, move.to),
  })

  (new_a, new_b) = routes_to(moved, meeting, numbers) else panic("they still arrive")
  extra_passes = (a.passes(move.slide) - b.passes(move.slide)).abs()
  expect (new_a.length() - new_b.length()).abs() <= 1000 * extra_passes
  expect judge(moved, new_a, new_b) is :matchable(Move { travel: 0, .. })
  true
}

test "once the slide is moved as advised, tracing again finds the routes equal" {
  set_time_limit(120s)
  var matched = 0
  for seed in 0..1000 {
    layout = bench.random_table(seed)
    for meeting in 0..layout.mounts.size {
      if layout.mounts[meeting].part is not :splitter(_) or routes_to(layout, meeting) is none {
        continue
      }

      for pair in 0..16 {
        if follows_advice(layout, meeting, (1 + pair / 4, 1 + pair % 4)) { matched += 1 }
      }
    }
  }

  expect matched > 50
}
