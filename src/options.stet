// The command line.
import cli
import ./grid { Column, Row }
import ./sheets { Sheet }

// Lays out mirrors, splitters and detectors on an optical table, and compares two photons' paths.
pub data Options {
  file: cli.File,
  export: cli.File?,     // where the e key writes the hole positions, in place of holes.csv
  scan: cli.File?,       // where the E key writes the scan, in place of scan.csv
  columns: Column = 24,  // holes from left to right, if FILE is new
  rows: Row = 18,        // holes from front to back, if FILE is new
}

pub Options is cli.Cli {
  file as "FILE", export as "--export CSV", scan as "--scan CSV"
}

pub fn Options.path_of(self, sheet: Sheet) -> Path {
  match sheet {
    :holes => @export?.path() else "holes.csv"
    :scan => @scan?.path() else "scan.csv"
  }
}
