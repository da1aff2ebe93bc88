// What the scan's page and its export say about a scan, or about why there's none.
import ./mounts
import ./scan { NoScan, Scan }

pub fn reason(no_scan: NoScan) -> Text {
  match no_scan {
    :not_met => "A and B must both reach the meeting point."
    :not_together => "A and B must enter a splitter by two faces, and leave it together."
    :two_colors => "A and B differ in color."
    :no_detectors(splitter) => "Each way out of {splitter} needs its own detector."
    :no_slide => "No slide can match the paths."
    :too_narrow => "The dip is too narrow to scan. Narrow the bandwidth."
    :too_coarse(step, widest) =>
      "A step of {step} µm could miss the dip. Set it to {widest} µm or less."
  }
}

pub fn lines(scan: Scan) -> List<Text> {
  (first, last) = (scan.sweep.position(0), scan.sweep.position(scan.sweep.count() - 1))
  reminder = if scan.chosen_step == 0 { "" } else { " Step set to {scan.chosen_step} µm." }
  [
    "Count coincidences between {scan.detectors.0} and {scan.detectors.1}.",
    "Bandwidth {mounts.short(scan.dip.bandwidth)} nm. Tolerance {mounts.short(scan.tolerance)} mm.{reminder}",
    "The dip is {scan.dip.width_in_travel(scan.gain)} µm wide in {scan.slide}'s travel.",
    "Scan {scan.slide} from {first} to {last} mm: {counted(scan)}, {scan.sweep.step} µm apart.",
  ]
}

pub fn counted(scan: Scan) -> Text {
  count = scan.sweep.count()
  if count == 1 { "1 position" } else { "{count} positions" }
}

pub fn warnings(scan: Scan) -> List<Text> {
  var all = List<Text>()
  if scan.sweep.past_front > 0 {
    all.push("CUT SHORT by {scan.sweep.past_front} mm at the front stop.")
  }

  if scan.sweep.past_back > 0 {
    all.push("CUT SHORT by {scan.sweep.past_back} mm at the back stop.")
  }

  all
}
