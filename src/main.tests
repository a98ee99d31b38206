// These tests run the real main on a simulated machine, and cover the sample month and the exit
// codes. Those in command/ use the same helpers, with a file for each subject.
import glue
import system { FakeDisk, FakeEnv, FakeLog, FakeStdout }
import time
import ./old_module { OldModule }

const sample_invoices: [u8] = embed "../sample/invoices.csv"
const sample_payments: [u8] = embed "../sample/payments.csv"

pub fn sample_disk() -> FakeDisk {
  var disk = FakeDisk.new()
  disk.files["invoices"] = sample_invoices
  disk.files["payments"] = sample_payments
  disk
}

with Env = FakeEnv.new(),
  Fs, Disk = sample_disk(),
  Log = FakeLog.new(),
  Stdout, Console = FakeStdout.new()

// Runs the command with these options on the files "invoices" and "payments", and returns its exit
// code. Stdout and Log then have just what this run printed.
pub fn paid(options: Str = "") -> u8 {
  Stdout.out = ""
  Log.lines = []
  Env.arguments = "{options} invoices payments".words().map(word => Text(word))
  main()
}

pub fn set_file(name: Str, text: Str) { Fs.files[name] = copy text.bytes }
pub fn set_invoices(rows: Str) { set_file("invoices", "number,customer,date,amount\n{rows}") }

pub fn set_payments(rows: Str) {
  set_file("payments", "id,customer,date,amount,reference\n{rows}")
}

pub fn set_decisions(rows: Str) { set_file("decisions", "payment,number,amount\n{rows}") }

pub fn exported(kind: Str, options: Str = "") -> Text {
  expect paid("{options} --export {kind}") == 0
  Stdout.out.utf8_lossy()
}

// Replaces the invoices and the payments with their exports.
pub fn start_next_month(options: Str = "") {
  (invoices, payments) = (exported("invoices", options), exported("payments", options))
  set_file("invoices", invoices)
  set_file("payments", payments)
}

// The report.

test "the sample month" {
  expect paid() == 0
  expect Stdout.out == """
    Matched
    P1  2026-12-14  Ashby Bakery    600.00  INV-1003
    P2  2026-12-15  Birch Dental  1,475.05  INV-1004 + INV-1005 - CN-31
    P3  2026-12-17  Cole & Sons     600.00  INV-1006 + INV-1008
    P5  2026-12-21  Ashby Bakery    360.00  INV-1001

    Set aside
    P4  2026-12-18  Dunn Garage  500.00  uncertain  INV-1009
                                         or         INV-1010 + INV-1011

    Unexplained
    P6  2026-12-29  Cole & Sons  99.00  nothing adds up

    What the old module chose instead
    P1  2026-12-14  Ashby Bakery    600.00  INV-1001 + INV-1002
    P2  2026-12-15  Birch Dental  1,475.05  no match
    P5  2026-12-21  Ashby Bakery    360.00  no match

    Comparison                   payments     money
    Received                            6  3,634.05
    Explained by the old module         3  1,700.00
    Explained by this version           5  3,535.05
      certain                           4  3,035.05
      set aside                         1    500.00
    Gain                                2  1,835.05

    """
}

test "the sample month's candidates" {
  expect paid("--candidates") == 0
  expect Stdout.out == """
    P1  2026-12-14  Ashby Bakery  600.00
      INV-1003
      INV-1001 + INV-1002
    P5  2026-12-21  Ashby Bakery  360.00
      INV-1001
    P2  2026-12-15  Birch Dental  1,475.05
      INV-1004 + INV-1005 - CN-31
    P3  2026-12-17  Cole & Sons  600.00
      INV-1006 + INV-1008
    P6  2026-12-29  Cole & Sons  99.00
      (none)
    P4  2026-12-18  Dunn Garage  500.00
      INV-1009
      INV-1010 + INV-1011

    """
}

test "a month with no payments has only the comparison" {
  set_payments("")
  expect paid() == 0 and Stdout.out.starts_with("Comparison")
}

test "an old match with another customer's invoice is left out of the comparison" {
  set_payments("P1,Oak,2026-12-14,360,\n")
  OldModule.match_payments.answer_next([["INV-1001"]])
  expect paid() == 0 and Stdout.out.contains("Explained by the old module         0    0.00\n")
  expect Stdout.out.ends_with("Not counted: 1 match by the old module that broke a rule.\n")
}

test "a name from a file can't control the terminal" {
  set_payments("P1,\"Oak\u{1b}[2J\nMatched\",2026-12-14,5,\n")
  expect paid() == 0 and Stdout.out.contains("Oak\u{fffd}[2J\u{fffd}Matched")
}

// Mistakes in the command or the files, which exit with 2.

test "an unknown export, or one with --candidates, is refused" {
  expect paid(each("--export report", "--export postings --candidates")) == 2 and Stdout.out == ""
}

test "a second decisions file is refused, so that the first isn't ignored" {
  set_decisions("P4,INV-1009,")
  expect paid("--decisions others --decisions decisions") == 2 and Stdout.out == ""
  expect paid("--decisions decisions --candidates --candidates") == 0
}

test "a missing file is reported" {
  _ = Fs.files.swap_remove("invoices")
  expect paid() == 2 and Log.lines == ["paid: invoices: no such file or folder"]
}

test "a decisions file that's missing, or lacks a column, is refused" {
  expect paid("--decisions decisions") == 2
    and Log.lines == ["paid: decisions: no such file or folder"]
  set_file("decisions", each("", "payment,number\nP4,INV-1009\n", "payment,amount\n"))
  expect paid("--decisions decisions") == 2 and Stdout.out == ""
}

test "a file without its heading row is refused, even if it has one line or none" {
  file = each("invoices", "payments")
  set_file(file, each("", "P1,Oak,2026-12-14,5,\n", "Your session has expired\n"))
  expect paid() == 2 and Stdout.out == ""
}

test "an invoices file that lacks a heading is refused, even if its rows only have names" {
  set_file("invoices", "number,customer,date\n,Ashby,\n")
  set_payments("")
  expect paid() == 2 and Stdout.out == ""
  expect Log.lines == ["paid: invoices: amount: there's no column with this name, on line 1"]
}

test "a mistake in a file is reported with its place, and nothing is printed" {
  set_payments("P1,Oak,2026-12-14,-5,\n")
  expect paid() == 2 and Stdout.out == ""
  expect Log.lines == ["paid: payments: amount: has to be above zero, on line 2"]
}

test "a row with an amount but no number is refused" {
  set_invoices("""
    INV-2,Whitmore Brothers Haulage,2026-12-02,50.00
    ,Whitmore Brothers,2026-12-01,100.00
    """)
  set_payments("P1,Whitmore Brothers,2026-12-10,100.00,\n")
  expect paid() == 2 and Stdout.out == ""
  expect Log.lines == ["paid: invoices: number: can't be blank, on line 3"]
}

test "a date in the year 0 is a mistake in the file" {
  set_payments("P1,Oak,0000-12-14,5,\n")
  expect paid() == 2 and Stdout.out == ""
  expect Log.lines == ["paid: payments: date: has to be in the years 1 to 9999, on line 2"]
}

test "books that can't be matched safely are refused, and nothing is printed" {
  (rows, message) = each(
    ("P1,Oak,2026-12-14,5,\np1,Oak,2026-12-15,6,\n", "two payments have the id p1"),
    ("P1,Oak,2026-12-14,92233720368547758.07,\n", "the amounts are too large to add up"),
  )
  set_payments(rows)
  expect paid() == 2 and Stdout.out == "" and Log.lines == ["paid: {message}"]
}

// Every cell is passed to Python, which can't hold all the values that Stet can.
test "a row is either reported on or refused as a mistake, whatever it holds" (
  name: Text,
  date: time.Date,
  amount: books.Money,
) {
  var row = csv.Writer.for_programs(',')
  row.write_row([name, name, "{date}", "{amount}", name])
  file = each("invoices", "payments")
  first_heading = if file == "invoices" { "number" } else { "id" }
  set_file(file, "{first_heading},customer,date,amount,reference\n{row.take_text()}")

  code = paid()
  expect (code == 0 and Stdout.out.contains("\nGain")) or (code == 2 and Stdout.out == "")
}

// Other failures.

test "an error in Python is reported, and nothing is printed" {
  OldModule.read_references.answer_next(glue.LibraryError { message: "KeyError" })
  expect paid() == 1 and Stdout.out == ""
  expect Log.lines == ["paid: the Python module failed: KeyError"]
}

test "an answer from Python that doesn't fit the books is reported, and nothing is printed" {
  OldModule.match_payments.answer_next([])
  expect paid() == 1 and Stdout.out == ""
  expect Log.lines == ["paid: the Python module failed: it didn't give one answer for each payment"]
}

test "a report that's lost isn't taken for a success" {
  Stdout.lost = true
  expect paid() == 3
}
