// What a file holds: a layout, how exactly it's built, the scan's step, the two mounts between
// which paths are compared, and by which routes.
import json { Json }
import ./grid { TableSize }
import ./layout { Layout }
import ./mounts { Mm, Mount, Name, Part }

pub const max_route_number = 99
pub type RouteNumber = Int where 1 <= it <= max_route_number

// Which of each photon's routes to compare.
pub data RouteNumbers { a: RouteNumber = 1, b: RouteNumber = 1 }

// How far the difference between the paths may be off, once the table is built.
pub type Tolerance = Mm where 0 <= it <= 100

const usual_tolerance: Tolerance = 2

// Whole micrometers of travel between a scan's positions, or 0 to leave that to the program.
pub type ChosenStep = Int where 0 <= it <= 1000

// `source` and `meeting` are the names of the mounts that the user has marked. A file whose mark
// named no such mount would be refused, so no plan may have one.
pub type Plan {
  pub readonly layout: Layout,
  pub readonly source: Name? = none,
  pub readonly meeting: Name? = none,
  pub route_numbers: RouteNumbers = RouteNumbers {},
  pub tolerance: Tolerance = usual_tolerance,
  pub chosen_step: ChosenStep = 0,
}
  claim @source is none
    or any mount in @layout.mounts { @source == mount.name and is_source(mount.part) }
  claim @meeting is none
    or any mount in @layout.mounts { @meeting == mount.name and can_be_met_at(mount.part) }

pub fn Plan.new(take layout: Layout) -> Plan { Plan { layout } }

pub fn Plan.add(edit self, mount: Mount) {
  claim succeeds == (old @layout).has_room(mount, none)
  claim if fails { self == old self } else { @layout.mounts == old @layout.mounts + [mount] }

  @layout.add(mount)
}

// It's `before` with `mount` at `index`, and the same two mounts are compared.
pub spec fn Plan.is_with(self, before: Plan, index: Size, mount: Mount) -> Bool {
  index < before.layout.mounts.size
    and @layout.size == before.layout.size
    and @layout.mounts == before.layout.mounts.with_item_at(index, mount)
    and @source_index() == before.source_index()
    and @meeting_index() == before.meeting_index()
}

// A mark follows its mount through a change of name.
pub fn Plan.replace(edit self, index: Size, mount: Mount) {
  require index < @layout.mounts.size, mount.part.kind() == @layout.mounts[index].part.kind()
  claim succeeds == (old @layout).has_room(mount, index)
  claim if fails { self == old self } else { @is_with(old self, index, mount) }

  name = @layout.mounts[index].name
  @layout.replace(index, mount)
  if @source == name { @source = mount.name }
  if @meeting == name { @meeting = mount.name }
}

pub fn Plan.remove(edit self, index: Size) {
  require index < @layout.mounts.size
  claim @layout.mounts == (old @layout.mounts).without(index)

  name = @layout.mounts[index].name
  @layout.remove(index)
  if @source == name { @source = none }
  if @meeting == name { @meeting = none }
}

fn is_source(part: Part) -> Bool { part is :source(_) }
fn can_be_met_at(part: Part) -> Bool { part is :splitter(_) | :detector }

// Makes a mount the source or the meeting point. Returns false if it can be neither.
pub fn Plan.mark(edit self, index: Size) -> Bool {
  require index < @layout.mounts.size
  claim @layout == old @layout
  claim match @layout.mounts[index].part {
    :source(_) => result and @source_index() == index and @meeting == old @meeting
    :splitter(_) | :detector => result and @meeting_index() == index and @source == old @source
    else => not result and self == old self
  }

  Mount { name, part, .. } = @layout.mounts[index]
  if is_source(part) {
    @source = name
  } else if can_be_met_at(part) {
    @meeting = name
  } else {
    return false
  }

  true
}

// Until the user marks a source, it's the first that was placed.
pub fn Plan.source_index(self) -> Size? {
  claim if @source is some(name) {
    result is some(index) and @layout.mounts[index].name == name
  } else {
    result == @layout.mounts.find_where(mount => mount.part is :source(_))
  }

  @layout.mounts.find_where(
    mount => is_source(mount.part) and (@source is none or @source == mount.name)
  )
}

pub fn Plan.meeting_index(self) -> Size? {
  claim if result is some(index) {
    @meeting == @layout.mounts[index].name
  } else {
    @meeting is none
  }

  @layout.mounts.find_where(mount => can_be_met_at(mount.part) and @meeting == mount.name)
}

// The indexes of the source and the meeting point, if there are both.
pub fn Plan.pair(self) -> (Size, Size)? { (try @source_index(), try @meeting_index()) }

data Saved {
  size: TableSize,
  source: Name? = none,
  meeting: Name? = none,
  routes: RouteNumbers = RouteNumbers {},
  tolerance: Tolerance = usual_tolerance,
  step: ChosenStep = 0,
  mounts: List<Mount>,
}

Saved is Json { is_saved = true }

pub fn Plan.to_json(self) -> Text {
  saved = Saved {
    size: @layout.size,
    source: @source,
    meeting: @meeting,
    routes: @route_numbers,
    tolerance: @tolerance,
    step: @chosen_step,
    mounts: @layout.mounts,
  }

  json.pretty(json.encode(saved)) + "\n"
}

pub data Invalid { reason: Text }

// A file may have been edited by hand, so its mounts are placed under the same rules as any others.
pub fn Plan.from_json(bytes: [u8]) -> Plan {
  saved = json.decode_saved<Saved>(bytes) catch e { fail Invalid { reason: "{e}" } }
  var layout = Layout(saved.size)
  for mount in saved.mounts {
    layout.add(mount) catch refusal {
      fail Invalid { reason: "{mount.name} can't be placed: {refusal.reason()}" }
    }
  }

  if saved.source is some(name)
      and not layout.mounts.any(mount => mount.name == name and is_source(mount.part)) {
    fail Invalid { reason: "no source is called {name}" }
  }

  if saved.meeting is some(name)
      and not layout.mounts.any(mount => mount.name == name and can_be_met_at(mount.part)) {
    fail Invalid { reason: "no splitter or detector is called {name}" }
  }

  Plan {
    layout,
    source: saved.source,
    meeting: saved.meeting,
    route_numbers: saved.routes,
    tolerance: saved.tolerance,
    chosen_step: saved.step,
  }
}
