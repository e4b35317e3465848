import cli
import io
import ./curve
import ./deck
import ./figure { Figure, Heading }
import ./listing
import ./outline { Outline }
import ./plotter { Stroke }
import ./preview
import ./report
import ./scaling
import ./setup { Setup }
import ./svg

// Nothing is written, to a file or to standard output, after a mistake or an overflow. The only
// other output is the command line's help.
claim before io.save_or_print(_, _) { load returned _ and curve.run never failed }
claim before io.with_stdout(_) { load returned _ and curve.run never failed }
claim never uses Stdout except [io.save_or_print, io.with_stdout, cli.read, cli.report]
claim never uses files except [files.read, io.save_or_print]

// Nor is anything written while a curve has yet to run, since that one might overflow.
claim before curve.run(_, _) {
  io.save_or_print never called and io.with_stdout never called
}

// What's run is the whole deck, and what's drawn is all that its run returned.
claim before run_deck(_, figures) { last load returned parsed and figures == parsed }
claim before svg.write(strokes, _) { last run_deck returned drawn and strokes == drawn }
claim before preview.render(strokes) { last run_deck returned drawn and strokes == drawn }

// A file is checked for a deck before a drawing is written to it.
claim before io.save_or_print(out, _) { spare_deck(out) returned _ }

// io.print_error escapes what a terminal would act on, except colour codes, tabs and line breaks.
// Each of those needs a byte below a space. The library escapes its own reports.
claim before io.print_error(text) {
  every byte in text.bytes { byte >= ' ' }
}

claim never uses Stderr except [io.print_error, io.report, cli.report]

// How much of a file is looked at first, so that a large drawing isn't read to the end.
const glance_bytes = 4096

// Emulates a digital differential analyzer and its drafting plotter.
type Command =
  | draw(deck: cli.FileOrDash, Draw)  // run a deck, and write its drawing as SVG
  | show(deck: cli.FileOrDash)        // run a deck, and sketch its drawing in the terminal
  | list(deck: cli.FileOrDash)        // decode a deck's words, without running them
  | wire(deck: cli.FileOrDash)        // print a deck as only curves and words

data Draw {
  out: cli.File?,  // where to write, in place of standard output
}

Command is cli.Cli
Draw is cli.Cli { out as "-o --out" }

table Failure | exit_code: u8 {
  overflow    | 1
  bad_input   | 2
  output_lost | 3
}

// A message may quote a deck or its file's name, which anyone could have written.
fn tell(message: Str) { io.print_error(report.escape_controls(message)) }

// Tells the operator why the command is giving up.
fn stop(failure: Failure, message: Str) -> never fails Failure {
  tell(message)
  fail failure
}

fn load(file: cli.FileOrDash) -> List<Figure> {
  claim if succeeds { last deck.parse returned parsed and result == parsed }
  claim if fails { fails :bad_input }

  bytes = io.reader_or_stdin(file.path()).read_all() catch e { stop(:bad_input, "dda: {e}") }
  deck.parse(bytes) catch e {
    stop(:bad_input, "{file.text()}:{e.line}: {e.problem.message()}")
  }
}

// Stops the command if `out` is an ordinary file that `load` would accept.
fn spare_deck(out: Path?) {
  if out is some(path) and holds_deck(path) {
    stop(:bad_input, "dda: the drawing would replace a deck")
  }
}

fn holds_deck(path: Path) -> Bool {
  if io.stat(path)?.kind is not some(:file) { return false }

  var reader = io.reader(path) catch io.Error { reason: :denied, .. } { return false }
  _ = reader.fill(glance_bytes)
  if not deck.could_begin_with(reader.buffered()) { return false }

  bytes = reader.read_all()
  _ = deck.parse(bytes) catch _ { return false }
  true
}

// Runs all of a deck's curves before anything is drawn, so that an overflow leaves no drawing.
fn run_deck(file: cli.FileOrDash, figures: [Figure]) -> List<Stroke> {
  proved require every each in figures {
    if each.shape is :curve(setup) { setup.network.is_fresh() }
  }

  claim fails == (curve.run failed)
  claim if fails { fails :overflow }

  // Each curve and outline is drawn once, in the deck's order.
  claim if succeeds {
    result.size == figures.size and every i in 0..figures.size { is_drawn(result[i], figures[i]) }
  }

  var strokes = List<Stroke>()
  for figure in figures { strokes.push(run_figure(file, figure)) }
  strokes
}

spec fn is_drawn(stroke: Stroke, figure: Figure) -> Bool {
  match figure.shape {
    :curve(setup) => curve.is_drawn(stroke, setup.network.program(), setup.panel)
    :outline(outline) => outline.is_spanned_by(stroke)
  }
}

fn run_figure(file: cli.FileOrDash, figure: Figure) -> Stroke {
  proved require if figure.shape is :curve(setup) { setup.network.is_fresh() }

  claim fails == (curve.run failed)
  claim if fails { fails :overflow }
  claim if succeeds { is_drawn(result, figure) }

  // A miss is measured on the stroke that was just drawn, which for an outline is the whole of it.
  claim before report.miss(measured) {
    match figure.shape {
      :curve(_) => last curve.run returned plot and measured == plot.stroke
      :outline(_) => last Outline.draw returned whole and measured == whole
    }
  }

  place = "{file.text()}:{figure.heading.line}: {figure.heading.name}"
  stroke = match figure.shape {
    :curve(setup) => run_curve(place, setup)
    :outline(outline) => outline.draw()
  }

  if figure.heading.is_closed { tell("{place}: {report.miss(stroke)}") }
  stroke
}

// Runs a hand-wired curve, and tells of an overflow or of poor scaling. `place` begins each
// message.
fn run_curve(place: Str, setup: Setup) -> Stroke {
  proved require setup.network.is_fresh()

  claim fails == (curve.run failed)
  claim if fails { fails :overflow }
  claim if succeeds { curve.is_drawn(result, setup.network.program(), setup.panel) }

  plot = curve.run(setup.panel, setup.network) catch stopped {
    stop(:overflow, "{place}: {report.overflow(stopped)}")
  }

  for integrator in plot.network.integrators {
    if scaling.judge(integrator) is some(kind) {
      tell("{place}: {report.warning(integrator, kind)}")
    }
  }

  take plot.stroke
}

fn draw(file: cli.FileOrDash, out: Path?) {
  claim (fails :overflow) == (curve.run failed)

  figures = load(file)
  spare_deck(out)

  strokes = run_deck(file, figures)
  io.save_or_print(out, add => {
    svg.write(strokes, add)
    spare_deck(out)  // A long run leaves time for someone to save a deck there.
  })
}

fn show(file: cli.FileOrDash) {
  claim (fails :overflow) == (curve.run failed)

  sketch = preview.render(run_deck(file, load(file)))
  io.with_stdout(add => add(sketch))
}

// Prints each of a deck's curves, with those that its outlines become.
fn print_curves(file: cli.FileOrDash, text: fn(Heading, Setup) -> Text) {
  claim curve.run never called

  figures = load(file)
  io.with_stdout(add => {
    for figure in figures {
      figure.each_curve((heading, setup) => add(text(heading, setup)))
    }
  })
}

fn main() -> u8 {
  // Whatever stops a command before its deck has been accepted is bad input.
  claim cli.read failed or load returned _ or result == 2

  // It exits with 1 just after an overflow, and with 0 only if its output was written.
  claim cli.read failed or (result == 1) == (curve.run failed)
  claim cli.read failed or result != 0 or io.save_or_print returned _ or io.with_stdout returned _

  command = cli.read<Command>("dda") catch e { return cli.report(e) }
  {
    match command {
      :draw(file, options) => draw(file, options.out?.path())
      :show(file) => show(file)
      :list(file) => print_curves(file, listing.describe)
      :wire(file) => print_curves(file, listing.spell)
    }
  } catch e {
    return match e {
      Failure(failure) => failure.exit_code
      io.Error(reason) => io.report(Failure.output_lost.exit_code, "dda: {reason}")
    }
  }

  0
}
