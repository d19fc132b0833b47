// clearance FILE...
//
// Reads a layout from the files, sweeps its wagons along its tracks, and prints a report.
import cli
import file_details
import io
import system
import ./drawing
import ./layout { Layout }
import ./refusal { explain }
import ./report
import ./survey { Survey }
import ./sweep { Limit, Verdict }

type Files = List<cli.File> where it.size > 0

// Sweeps model railroad wagons along track, and finds collisions with scenery or proves clearance.
// Exits with 0 if all is clear, 1 if something collides or is too close, 2 for an error, and 3 if
// something is uncertain.
data Options {
  files: Files,            // the gap, tracks, wagons and obstacles, divided among files as you like
  svg: List<cli.File>,     // also draw the swept area and obstacles in the last OUT, ending in .svg
  limit: Limit = 200_000,  // divide a run into at most N stretches for each obstacle
}

Options is cli.Cli { files as "FILE", svg as "--svg OUT", limit as "--limit N" }

type Failure { message: Text }

// Nothing is written but a drawing, and only under a drawing's name.
claim never uses files except [files.read, io.save]
claim before io.save(path, _) { is_drawing_name(path) }

fn is_drawing_name(path: Path) -> Bool { path.display().lower_ascii().ends_with(".svg") }

fn read_layout(files: Files) -> Layout {
  // No file is skipped, and no mistake in one is passed over.
  claim if succeeds { Layout.add_file.calls.size == files.size }
  claim if succeeds { io.read_text never failed }
  claim if succeeds { Layout.add_file never failed }

  var layout = Layout {}
  for file in files {
    text = io.read_text(file.path()) catch e { fail Failure { message: e.unquoted() } }
    layout.add_file(text, file.text()) catch mistake {
      fail Failure { message: "{file.text()}:{mistake.line}: {mistake.message}" }
    }
  }

  layout
}

// With the drawing's name forgotten, a layout file would take its place.
fn check_drawing_name(out: cli.File) {
  claim if succeeds { is_drawing_name(out.path()) }

  if not is_drawing_name(out.path()) {
    fail Failure { message: "the name after --svg must end in .svg, but it's '{out.text()}'" }
  }

  // Saving to a link replaces the file that it leads to.
  target = file_details.resolve_link(out.path()) catch e { fail Failure { message: e.unquoted() } }
  if not is_drawing_name(target) {
    fail Failure {
      message: "'{out.text()}' is a link to '{target.display()}', which doesn't end in .svg",
    }
  }
}

fn save_drawing(surveyed: Survey, out: cli.File, inputs: Files) {
  {
    if inputs.any(input => io.is_same_file(input.path(), out.path())) {
      fail Failure { message: "{out.text()} is an input, so the drawing wasn't saved over it" }
    }

    io.save(out.path(), drawing.draw(surveyed).text())
  } catch io.Error(e) {
    fail Failure { message: e.unquoted() }
  }
}

fn check_layout(options: Options) -> Verdict {
  // There's no verdict unless the whole report was printed, and both are for the layout that was
  // read.
  claim before survey.survey(given, _) {
    any read_layout(_) returned read { identical(given, read) }
  }

  claim if succeeds {
    any survey.survey(_, _) returned found {
      io.printed() == report.report(found).bytes and result == found.verdict()
    }
  }

  for out in options.svg { check_drawing_name(out) }
  layout = read_layout(options.files)
  surveyed = survey.survey(layout, options.limit) catch refusal {
    fail Failure { message: explain(refusal) }
  }

  io.write_stdout(report.report(surveyed)) catch e {
    fail Failure { message: "the report is incomplete: {e.unquoted()}" }
  }

  if options.svg.last() is some(out) { save_drawing(surveyed, out, options.files) }
  surveyed.verdict()
}

table exit_code(verdict: Verdict) -> u8 {
  :clear                   => 0
  :too_close or :collision => 1
  :uncertain               => 3
}

claim every verdict: Verdict { (exit_code(verdict) == 0) == (verdict == :clear) }

fn main() -> u8 {
  claim every check_layout(_) returned verdict { result == exit_code(verdict) }
  claim if check_layout failed _ { result == 2 }

  options = cli.read<Options>("clearance") catch e { return cli.report(e) }
  verdict = check_layout(options) catch failure {
    return io.report(2, "clearance: {system.unquoted_line(failure.message)}")
  }

  exit_code(verdict)
}
