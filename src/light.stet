// A layout with its beams, and how each of them ends.
import ./beams { Beam }
import ./flight
import ./layout { Layout }
import ./optics { Fate }

// A beam ranks above those that it goes on as, except where it closes a loop.
pub type Light { pub readonly layout: Layout, pub readonly beams: List<Beam>, ranks: List<Size> }
  claim beams.trace_all(@layout) returns _ and @beams == beams.trace_all(@layout)
  claim beams.are_distinct(@beams)
  claim @ranks.size == @beams.size
  claim every beam in @beams { flight.is_flight_of(@layout, beam.ray, beam.flight) }
  claim every beam in @beams, next in beam.next {
    next < @beams.size and beam.flight.hit is not none
  }

pub fn Light.new(take layout: Layout) -> Light {
  claim identical(result.layout, layout)

  traced = beams.trace_all(layout)
  Light { ranks: finishing_order(traced), beams: traced, layout }
}

// The order in which a depth-first search is done with each beam. It starts from the first beams,
// which are the sources', so that a loop is flagged where the light comes back round.
fn finishing_order(all: [Beam]) -> List<Size> {
  claim result.size == all.size

  var ranks = List.filled(all.size, Size(0))
  var is_seen = List.filled(all.size, false)
  var finished: Size = 0
  for start in 0..all.size {
    if is_seen[start] { continue }
    is_seen[start] = true
    var stack: List<Size> = [start]
    while stack.last() is some(index) {
      if all[index].next.first_where(next => not is_seen[next]) is some(unseen) {
        is_seen[unseen] = true
        stack.push(unseen)
      } else {
        ranks[index] = finished
        finished += 1
        _ = stack.pop()
      }
    }
  }

  ranks
}

// `mount` is an index in the layout.
pub type End = edge | closes_loop(mount: Size) | reaches(mount: Size, Fate)

pub fn Light.end(self, index: Size) -> End {
  require index < @beams.size
  claim match result {
    :edge => @beams[index].flight.hit is none
    :closes_loop(mount) | :reaches(mount, _) =>
      @beams[index].flight.hit == mount and mount < @layout.mounts.size
  }

  // No beam just stops where it's said to go on, or goes on where it's said to stop.
  claim (result is :closes_loop(_) | :reaches(_, :goes_on)) == (@beams[index].next.size > 0)

  beam = @beams[index]
  mount = beam.flight.hit else return :edge
  if beam.next.any(next => @ranks[next] >= @ranks[index]) { return :closes_loop(mount) }
  :reaches(mount, optics.fate(@layout.mounts[mount], beam.arrival()))
}

// Light can go along these beams, one after another.
pub spec fn Light.is_walk(self, walk: [Size]) -> Bool {
  (every index in walk { index < @beams.size })
    and every i in 1..walk.size { @beams[walk[i - 1]].next.has(walk[i]) }
}

// Light can't come back to a beam that it has been on without passing a flag.
pub proof fn every_loop_is_flagged(light: Light, walk: [Size]) {
  require light.is_walk(walk), walk.size >= 2, walk[0] == walk[walk.size - 1]
  claim any i in 0..walk.size - 1 { light.end(walk[i]) is :closes_loop(_) }

  unflagged_walks_descend(light, walk, walk.size - 1)
}

proof fn unflagged_walks_descend(light: Light, walk: [Size], steps: Int) {
  require light.is_walk(walk), 0 <= steps < walk.size
  claim light.ranks[walk[steps]] <= light.ranks[walk[0]] - steps
    or any i in 0..steps { light.end(walk[i]) is :closes_loop(_) }

  if steps > 0 { unflagged_walks_descend(light, walk, steps - 1) }
}

// One line on where a beam runs, and what becomes of it.
pub fn Light.describe(self, index: Size) -> Text {
  Beam { ray, flight, .. } = @beams[index]
  ending = match @end(index) {
    :edge => "LEAVES THE TABLE at {flight.last}"
    :closes_loop(mount) => "CLOSES A LOOP at {@layout.mounts[mount].name}"
    :reaches(mount, fate) => "{fate.verb} {@layout.mounts[mount].name}"
  }

  "{ray.color.nanometers} nm from {ray.hole} {ray.heading.arrow} {ending}"
}

pub proof fn slides_move_no_light(one: Light, other: Light) {
  require one.layout.is_like(other.layout)
  claim one.beams == other.beams

  beams.slides_move_no_beam(one.layout, other.layout)
}
