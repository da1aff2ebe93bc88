// Tracing two tables that differ only in their slides' positions goes the same way, pass by pass.
part of beams

proof fn emitted_in_step(one: Layout, other: Layout, n: Int) {
  require one.is_like(other), 0 <= n
  require emitted.given(one).reaches(n), emitted.given(other).reaches(n)
  claim identical(emitted.given(one).after(n).found, emitted.given(other).after(n).found)

  if n > 0 {
    emitted_in_step(one, other, n - 1)
    optics.slides_turn_no_ray(one.mounts[n - 1], other.mounts[n - 1])
  }
}

proof fn traced_in_step(one: Layout, other: Layout, n: Int) {
  require one.is_like(other), 0 <= n, identical(emitted(one), emitted(other))
  require trace_all.given(one).reaches(n), trace_all.given(other).reaches(n)
  claim identical(trace_all.given(one).after(n).found, trace_all.given(other).after(n).found)
  claim trace_all.given(one).after(n).beams == trace_all.given(other).after(n).beams

  if n > 0 {
    traced_in_step(one, other, n - 1)
    ray = trace_all.given(one).after(n - 1).found.rays[trace_all.given(one).after(n - 1).beams.size]
    flown = Occupancy(one).fly(ray)
    flight.slides_change_no_flight(one, other, ray, flown, Occupancy(other).fly(ray))
    if flown.hit is some(index) {
      optics.slides_turn_no_ray(one.mounts[index], other.mounts[index])
    }

    prove rays_after(one, ray, flown) == rays_after(other, ray, flown)
  }
}
