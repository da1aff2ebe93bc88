// Writes a sheet to its file, unless that would cost any work.
import io
import ./app { App, Notice }
import ./options { Options }
import ./scan_text
import ./sheets { Sheet }

// While a mount is carried, the screen shows holes that the plan doesn't have yet.
pub fn export_sheet(options: Options, app: App, sheet: Sheet) -> Notice {
  proved require app.held is none

  // What's written is what's shown, and never over the layout's own file or other work.
  claim never uses files except [files.read, io.save]
  claim before io.save(target, contents) {
    is_as_shown(contents, app, sheet)
      and last io.is_same_file(target, own) returned false
      and own == options.file.path()
      and last holds_other_work(target, sheet) returned false
  }

  draft = draft_of(app, sheet) catch no_scan {
    return :refused("Not exported: {scan_text.reason(no_scan)}")
  }

  path = options.path_of(sheet)
  if write(options, sheet, path, draft.contents) is some(reason) {
    return :refused("Not exported: {reason}")
  }

  text = "Exported {draft.counted} to {path.display()}."
  if draft.warnings.is_empty() { :done(text) } else { :warned("{text} {draft.warnings.join(" ")}") }
}

// It's made from the layout that's drawn, or from the scan on the page.
spec fn is_as_shown(contents: [u8], app: App, sheet: Sheet) -> Bool {
  match sheet {
    :holes => contents == sheets.holes_to_csv(app.light.layout).bytes
    :scan => app.scan() returns scan and contents == sheets.scan_to_csv(scan).bytes
  }
}

// A sheet's text, and what to tell the user once it's written. `counted` is like "13 mounts".
type Draft { contents: Text, counted: Text, warnings: List<Text> = [] }

// Fails if it's of the scan, and there's none.
fn draft_of(app: App, sheet: Sheet) -> Draft {
  match sheet {
    :holes => Draft {
      contents: sheets.holes_to_csv(app.plan.layout),
      counted: app.plan.layout.mounts.size.with_noun("mount", "mounts"),
    }
    :scan => {
      scan = app.scan()
      Draft {
        contents: sheets.scan_to_csv(scan),
        counted: scan_text.counted(scan),
        warnings: scan_text.warnings(scan),
      }
    }
  }
}

// Returns why it wasn't written, or none if it was.
fn write(options: Options, sheet: Sheet, path: Path, contents: Str) -> Text? {
  {
    // Until the layout's file exists, there's no telling whether the two names are one file.
    if not io.exists(options.file.path()) { return "nothing is saved yet." }
    if io.is_same_file(path, options.file.path()) { return "that would overwrite the layout." }
    if holds_other_work(path, sheet) {
      return "{path.display()} isn't {sheet.description}. Move it away first."
    }

    io.save(path, contents)
  } catch e {
    return "{e.unquoted()}"
  }

  none
}

// Whether there's a file that holds anything but an export of this kind, such as another table's
// layout, or a scan with counts added.
fn holds_other_work(path: Path, sheet: Sheet) -> Bool {
  stat = io.stat(path) else return false
  if stat.kind is not :file or stat.size == 0 { return false }

  // A file of some other kind may be huge, so it's only read on if it starts like an export.
  (file, first_row) = (io.open(path), sheet.first_row())
  if file.read_exact(0, first_row.size) != first_row.bytes { return true }
  not sheet.is_form_of(file.read_all().utf8() else return true)
}
