// The command that drives the library.
import cli
import io
import system
import ./books { Book }
import ./counts { Count, parse_count }
import ./lengths { Dimensions, Grip, Trim, parse_length }
import ./listing
import ./measurement_text
import ./measuring { Setup }
import ./plan_text
import ./planner
import ./plans { Plan }
import ./schemes { Scheme }
import ./verification { Verified }

// Any other way to print would end the program with a code of its own if the output were lost.
// The last two claims keep cli from printing.
claim never uses Stdout except [io.write_stdout, cli.read, cli.report]
claim before cli.read<Command>(prints_help: prints) { not prints }
claim before cli.report(e) { e.reason is not :help }

// Nothing but the help is printed until a plan has passed, and only such a plan is drawn.
claim before io.write_stdout(_) { verification.verify returned _ or cli.read<Command> failed _ }
claim before plan_text.write(drawn) { verification.verify(drawn) returned _ }

// Places a book's pages on sheets that fold into signatures.
type Command =
  | plan(PlanOptions)        // plan a book, and print its sheets
  | check(CheckOptions)      // fold a plan in simulation, and read the book that it makes
  | measure(MeasureOptions)  // check a plan, and print where each page goes, in millimetres

data PlanOptions {
  pages: Count,           // how many pages the book has
  schemes: List<Text>,    // a signature's size and its folds, such as 16=right,top,left
  blanks: Text = "back",  // where blanks may go, such as front:2,after-12,back, or none
  sequence: Text?,        // each signature's size, such as 16,8,16 (default: least waste)
  list: Bool,             // print a line for each page, in place of the sheets
}

data CheckOptions {
  file: cli.FileOrDash,  // the plan, or - for standard input
  list: Bool,            // print a line for each page, in place of the summary
}

data MeasureOptions {
  file: cli.FileOrDash,  // the plan, or - for standard input
  page: Text,  // an upright page's width and height, such as 148x210
  trim: Text = "3",  // the waste at the head, fore-edge and foot, such as 4,5,6, or one for all
  thickness: Text = "0",  // the paper's thickness, such as 0.1
  paper: Text?,  // the stock's width and height, such as 640x450 (default: each sheet's)
  grip: Text?,  // the strip of --paper that the press holds, seen from the front, such as bottom:15
}

Command is cli.Cli

PlanOptions is cli.Cli {
  pages as "PAGES",
  schemes as "-s --signature SCHEME",
  blanks as "--blanks PLACES",
  sequence as "--sequence SIZES"
}

CheckOptions is cli.Cli { file as "FILE" }

MeasureOptions is cli.Cli {
  file as "FILE",
  page as "--page SIZE",
  trim as "--trim LENGTHS",
  thickness as "--thickness LENGTH",
  paper as "--paper SIZE",
  grip as "--grip EDGE:LENGTH"
}

table Cause   | exit_code: u8 {
  rejected    | 1
  bad_input   | 2
  output_lost | 3
}

type Failure { cause: Cause, message: Text }

fn bad_input(message: Str) -> Failure { Failure { cause: :bad_input, message } }

fn make_plan(options: PlanOptions) -> Verified {
  book = Book(options.pages, books.parse_allowances(options.blanks)) catch e {
    fail bad_input("--blanks: {e}")
  }

  offered = options.schemes.map(text => Scheme.parse(text) catch e {
    fail bad_input("--signature {text}: {e}")
  })

  sequence = options.sequence else {
    return planner.plan(book, offered) catch e { fail bad_input("{e}") }
  }

  sizes = sequence.split(',').map(word => {
    parse_count(word.trim()) else fail bad_input("--sequence: expected sizes, such as 16,8,16")
  })

  planner.plan_sequence(book, offered, sizes) catch e { fail bad_input("{e}") }
}

fn check_plan(file: cli.FileOrDash) -> Verified {
  bytes = io.reader_or_stdin(file.path()).read_all() catch e { fail bad_input("{e}") }
  text = bytes.utf8() else fail bad_input("the plan isn't UTF-8 text")
  plan = plan_text.parse(text) catch e { fail bad_input("{e}") }
  verification.verify(plan) catch e { fail Failure { cause: :rejected, message: "rejected: {e}" } }
}

// An edit may have changed the plan's own page count or blank places, so this repeats them.
fn summary(verified: Verified) -> Text {
  Plan { book, signatures } = verified.plan
  pages = book.page_count.with_noun("page", "pages")
  blanks = (verified.faces.size - book.page_count).with_noun("blank", "blanks")
  allowed = books.format_allowances(book.allowances)
  bundles = signatures.size.with_noun("signature", "signatures")
  "ok: {pages} in order and upright, {blanks} (allowed: {allowed}), {bundles}\n"
}

// Each of `measure`'s options has a length in it, so the message says what a length may be.
fn bad_option(option: Str, expected: Str) -> Failure {
  bad_input("{option}: expected {expected} (millimetres up to 10000, with up to three decimals)")
}

fn read_dimensions(option: Str, text: Str) -> Dimensions {
  Dimensions.parse(text) else fail bad_option(option, "a width and height above 0, such as 148x210")
}

fn read_setup(options: MeasureOptions) -> Setup {
  page = read_dimensions("--page", options.page)
  trim =
    Trim.parse(options.trim) else fail bad_option("--trim", "one length or three, such as 4,5,6")
  thickness =
    parse_length(options.thickness) else fail bad_option("--thickness", "a length, such as 0.1")
  var setup = Setup { page, trim, thickness }
  if options.paper is some(text) { setup.paper = read_dimensions("--paper", text) }
  if options.grip is some(text) {
    if setup.paper is none { fail bad_input("--grip needs --paper") }
    setup.grip = Grip.parse(text)
      else fail bad_option("--grip", "top, bottom, left or right and a length, such as bottom:15")
  }

  setup
}

// A plan that has passed, and what the command is to print about it.
type Job { verified: Verified, view: View }
type View = sheets | list | summary | measurements(Setup)

fn job_for(command: Command) -> Job {
  match command {
    :plan(options) => Job {
      verified: make_plan(options),
      view: if options.list { :list } else { :sheets },
    }
    :check(options) => Job {
      verified: check_plan(options.file),
      view: if options.list { :list } else { :summary },
    }
    :measure(options) => {
      setup = read_setup(options)  // A bad option is refused before the plan is read.
      Job { verified: check_plan(options.file), view: :measurements(setup) }
    }
  }
}

fn output_of(job: Job) -> Text {
  Job { verified, view } = job
  match view {
    :sheets => plan_text.write(verified.plan)
    :list => listing.write(verified)
    :summary => summary(verified)
    :measurements(setup) => {
      measured = measuring.measure(verified, setup) catch e { fail bad_input("{e}") }
      measurement_text.write(measured)
    }
  }
}

// Returns the exit code.
fn print(output: Str) -> u8 {
  io.write_stdout(output) catch e {
    return report(Failure { cause: :output_lost, message: "the output is incomplete: {e}" })
  }

  0
}

fn report(failure: Failure) -> u8 {
  io.report(failure.cause.exit_code, "impose: {system.unquoted_line(failure.message)}")
}

fn warn_of_wrong_side(page: Count) {
  side = if page % 2 == 1 { "left" } else { "right" }
  Log.line("impose: warning: page {page} comes out on the {side}")
}

fn main() -> u8 {
  claim if io.write_stdout failed _ { result == 3 }

  // It warns exactly when a plan has passed with a page on the wrong side, and only of the first.
  claim every verification.verify returned verified {
    if verified.first_on_wrong_side() is not none { warn_of_wrong_side.calls.size == 1 }
  }

  claim before warn_of_wrong_side(page) {
    any verification.verify returned verified { verified.first_on_wrong_side() == page }
  }

  command = cli.read<Command>("impose", reject_repeats: true, prints_help: false) catch e {
    if e.reason is not :help { return cli.report(e) }
    return print(e.help.map(line => "{line}\n").join(""))
  }

  job = job_for(command) catch failure { return report(failure) }
  exit_code = print(output_of(job)) catch failure { report(failure) }

  // A plan that has passed gets its warning, even if it didn't fit the paper or the output was
  // lost. The warning comes last, so that a long plan doesn't push it off the screen.
  if job.verified.first_on_wrong_side() is some(page) { warn_of_wrong_side(page) }
  exit_code
}
