// paid [--decisions FILE] [--candidates | --export KIND] INVOICES PAYMENTS
//
// Reads a month's CSV files, and prints which invoices each payment settled.
import cli
import csv
import io
import system
import ./books { Books, Payment }
import ./closing { Closing }
import ./csv_files
import ./decisions { Decision, Decisions }
import ./export
import ./findings
import ./old_module
import ./reconcile { Reconciliation }
import ./references
import ./report

// Works out which invoices a month's payments settled.
data Options {
  // CSV with number, customer, date and amount, which is negative for a credit note
  invoices: cli.File,
  payments: cli.File,    // CSV with id, customer, date, amount and reference
  decisions: cli.File?,  // CSV with payment, number and amount, to post before matching the rest
  candidates: Bool,      // list each payment's candidate combinations, and don't choose among them
  export: export.Kind?,  // print this as CSV in place of the report
} where export is none or not candidates, "--export can't be used with --candidates"

Options is cli.Cli {
  invoices as "INVOICES",
  payments as "PAYMENTS",
  decisions as "--decisions FILE",
  export as "--export KIND"
}

table Stage | exit_code: u8 {
  python    | 1
  input     | 2
  output    | 3
}

data Failure { stage: Stage, message: Text }

fn read_file<T: Owned, E: Shown>(file: cli.File, parse: fn(Str) -> T fails E) -> T {
  text = io.read_text(file.path()) catch e { fail Failure { stage: :input, message: e.unquoted() } }
  parse(text) catch e { fail Failure { stage: :input, message: "{file}: {e}" } }
}

fn read_rows<T: csv.Csv + Owned>(file: cli.File) -> List<T> {
  read_file(file, text => csv_files.read_rows<T>(text))
}

// Returns the candidates, an export or the report, whichever the options ask for.
fn output_for(options: Options, decided: Decisions) -> Text {
  // References are read in the books as given, where a credit note that's used up still has its
  // sign.
  named = old_module.named_documents(decided.postings.books)
  to_match = decided.books_to_match()
  quoted = references.all(to_match, decided.undecided().map(at => named[at]))
  effort = findings.usual_effort
  if options.candidates {
    return report.candidates(to_match, quoted, effort.listing_steps)
  }

  old_way = old_module.old_matches(to_match)
  new_way = Reconciliation(to_match, quoted, old_way.ledger.settled, effort)
  if options.export is some(kind) { return export.text(kind, Closing(decided, new_way)) }

  report.decided(decided) + report.matches(new_way) + report.comparison(decided, new_way, old_way)
}

fn run(options: Options) {
  invoices = read_file(options.invoices, csv_files.read_invoices)
  payments = read_rows<Payment>(options.payments)
  given = Books(invoices, payments) catch e { fail Failure { stage: :input, message: "{e}" } }

  rows = if options.decisions is some(file) { read_rows<Decision>(file) } else { [] }
  decided = Decisions(given, rows) catch e {
    fail Failure { stage: :input, message: "in the decisions, {e}" }
  }

  text = output_for(options, decided) catch e {
    fail Failure { stage: :python, message: "the Python module failed: {e}" }
  }

  io.write_stdout(text) catch e {
    fail Failure { stage: :output, message: "the output is incomplete: {e}" }
  }
}

fn main() -> u8 {
  // Otherwise a second --decisions would quietly replace the first.
  options = cli.read<Options>("paid", reject_repeats: true) catch e { return cli.report(e) }
  run(options) catch e {
    return io.report(e.stage.exit_code, "paid: {system.unquoted_line(e.message)}")
  }

  0
}
