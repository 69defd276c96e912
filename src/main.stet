// reverser LIFT --settings FILE --out BOOK [--headings]
import cli
import io
import system
import ./book
import ./community { Community }
import ./dictionary
import ./headwords
import ./lift { Entry, Lift }
import ./marked
import ./marks { Marks }
import ./report
import ./restriction

// Makes a printable dictionary and finder lists from a LIFT file, and prints its broken
// cross-references.
data Options {
  lift: cli.File,
  settings: cli.File,  // the community's alphabet and other settings
  out: cli.File,       // where to save the book, as HTML
  headings: Bool,      // also print the finder headings that each meaning is under
}

Options is cli.Cli {
  lift as "LIFT", settings as "-s --settings FILE", out as "-o --out BOOK", headings as "--headings"
}

type Failure { message: Text }

fn read_community(file: Path) -> Community {
  Community.parse(io.read_text(file)) catch community.BadSettings(e) {
    fail Failure { message: "{file}: {e.reason}" }
  }
}

fn read_entries(file: Path) -> List<Entry> {
  Lift.parse(io.read(file)) catch lift.Unreadable(e) {
    fail Failure { message: "{file}: {e.reason}" }
  }
}

fn run(options: Options) {
  out = options.out.path()
  if io.is_same_file(out, options.lift.path()) or io.is_same_file(out, options.settings.path()) {
    fail Failure { message: "--out is one of the inputs" }
  }

  settings = read_community(options.settings.path())
  entries = headwords.as_ids(read_entries(options.lift.path()))

  // A misspelled mark would publish the words that it was meant to protect.
  if settings.marks.first_where(mark => not marked.is_used(mark, entries)) is some(mark) {
    fail Failure { message: "nothing is marked \"{mark}\", so correct that mark or remove it" }
  }

  marks = Marks.usual_and(settings.marks)
  screened = restriction.screen(entries, marks, settings.ordinary_words, settings.alphabet)
  compiled = dictionary.compile(screened, settings.alphabet)
  finders = settings.finders(compiled)
  io.save(out, book.render(settings, compiled, finders).text())
  io.write_stdout(report.broken_references(compiled, screened))
  if options.headings {
    for list in finders { io.write_stdout(report.headings(compiled, list)) }
  }

  for warning in report.warnings(entries, screened, compiled, finders) {
    io.print_error("reverser: {warning}")
  }
}

fn main() -> u8 {
  options = cli.read<Options>("reverser") catch e { return cli.report(e) }
  run(options) catch e {
    message = match e {
      Failure(failure) => failure.message
      io.Error(error) => "{error.unquoted()}"
    }

    return io.report(1, "reverser: {system.unquoted_line(message)}")
  }

  0
}
