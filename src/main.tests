// These tests run the real main on a simulated machine.
import glue
import system { FakeDisk, FakeEnv, FakeLog, FakeStdout }
import time
import ./old_module { OldModule }

const sample_invoices: [u8] = embed "../sample/invoices.csv"
const sample_payments: [u8] = embed "../sample/payments.csv"

pub fn sample_disk() -> FakeDisk {
  var disk = FakeDisk.new()
  disk.files["invoices"] = sample_invoices
  disk.files["payments"] = sample_payments
  disk
}

with Env = FakeEnv.new(),
  Fs, Disk = sample_disk(),
  Log = FakeLog.new(),
  Stdout, Console = FakeStdout.new()

// Runs the command with these options on the files "invoices" and "payments", and returns its exit
// code. Stdout and Log then have just what this run printed.
pub fn paid(options: Str = "") -> u8 {
  Stdout.out = ""
  Log.lines = []
  Env.arguments = "{options} invoices payments".words().map(word => Text(word))
  main()
}

pub fn set_file(name: Str, text: Str) { Fs.files[name] = copy text.bytes }
pub fn set_invoices(rows: Str) { set_file("invoices", "number,customer,date,amount\n{rows}") }

pub fn set_payments(rows: Str) {
  set_file("payments", "id,customer,date,amount,reference\n{rows}")
}

pub fn set_decisions(rows: Str) { set_file("decisions", "payment,number,amount\n{rows}") }

pub fn exported(kind: Str, options: Str = "") -> Text {
  expect paid("{options} --export {kind}") == 0
  Stdout.out.utf8_lossy()
}

// Replaces the invoices and the payments with their exports.
pub fn start_next_month(options: Str = "") {
  (invoices, payments) = (exported("invoices", options), exported("payments", options))
  set_file("invoices", invoices)
  set_file("payments", payments)
}

test "the sample month" {
  expect paid() == 0
  expect Stdout.out == """
    Matched
    P1  2026-12-14  Ashby Bakery    600.00  INV-1003
    P2  2026-12-15  Birch Dental  1,475.05  INV-1004 + INV-1005 - CN-31
    P3  2026-12-17  Cole & Sons     600.00  INV-1006 + INV-1008
    P5  2026-12-21  Ashby Bakery    360.00  INV-1001

    Set aside
    P4  2026-12-18  Dunn Garage  500.00  uncertain  INV-1009
                                         or         INV-1010 + INV-1011

    Unexplained
    P6  2026-12-29  Cole & Sons  99.00  nothing adds up

    What the old module chose instead
    P1  2026-12-14  Ashby Bakery    600.00  INV-1001 + INV-1002
    P2  2026-12-15  Birch Dental  1,475.05  no match
    P5  2026-12-21  Ashby Bakery    360.00  no match

    Comparison                   payments     money
    Received                            6  3,634.05
    Explained by the old module         3  1,700.00
    Explained by this version           5  3,535.05
      certain                           4  3,035.05
      set aside                         1    500.00
    Gain                                2  1,835.05

    """
}

test "the sample month's candidates" {
  expect paid("--candidates") == 0
  expect Stdout.out == """
    P1  2026-12-14  Ashby Bakery  600.00
      INV-1003
      INV-1001 + INV-1002
    P5  2026-12-21  Ashby Bakery  360.00
      INV-1001
    P2  2026-12-15  Birch Dental  1,475.05
      INV-1004 + INV-1005 - CN-31
    P3  2026-12-17  Cole & Sons  600.00
      INV-1006 + INV-1008
    P6  2026-12-29  Cole & Sons  99.00
      (none)
    P4  2026-12-18  Dunn Garage  500.00
      INV-1009
      INV-1010 + INV-1011

    """
}

test "a month with no payments has only the comparison" {
  set_payments("")
  expect paid() == 0 and Stdout.out.starts_with("Comparison")
}

test "an old match with another customer's invoice is left out of the comparison" {
  set_payments("P1,Oak,2026-12-14,360,\n")
  OldModule.match_payments.answer_next([["INV-1001"]])
  expect paid() == 0 and Stdout.out.contains("Explained by the old module         0    0.00\n")
  expect Stdout.out.ends_with("Not counted: 1 match by the old module that broke a rule.\n")
}

test "a name from a file can't control the terminal" {
  set_payments("P1,\"Oak\u{1b}[2J\nMatched\",2026-12-14,5,\n")
  expect paid() == 0 and Stdout.out.contains("Oak\u{fffd}[2J\u{fffd}Matched")
}

test "a mistake in a file is reported with its place, and nothing is printed" {
  set_payments("P1,Oak,2026-12-14,-5,\n")
  expect paid() == 2 and Stdout.out == ""
  expect Log.lines == ["paid: payments: amount: has to be above zero, on line 2"]
}

test "a missing file is reported" {
  _ = Fs.files.swap_remove("invoices")
  expect paid() == 2 and Log.lines == ["paid: invoices: no such file or folder"]
}

test "an error in Python is reported, and nothing is printed" {
  OldModule.read_references.answer_next(glue.LibraryError { message: "KeyError" })
  expect paid() == 1 and Stdout.out == ""
  expect Log.lines == ["paid: the Python module failed: KeyError"]
}

test "books that can't be matched safely are refused, and nothing is printed" {
  (rows, message) = each(
    ("P1,Oak,2026-12-14,5,\np1,Oak,2026-12-15,6,\n", "two payments have the id p1"),
    ("P1,Oak,2026-12-14,92233720368547758.07,\n", "the amounts are too large to add up"),
  )
  set_payments(rows)
  expect paid() == 2 and Stdout.out == "" and Log.lines == ["paid: {message}"]
}

test "an answer from Python that doesn't fit the books is reported, and nothing is printed" {
  OldModule.match_payments.answer_next([])
  expect paid() == 1 and Stdout.out == ""
  expect Log.lines == ["paid: the Python module failed: it didn't give one answer for each payment"]
}

test "a report that's lost isn't taken for a success" {
  Stdout.lost = true
  expect paid() == 3
}

test "a file without its heading row is refused, even if it has one line or none" {
  file = each("invoices", "payments")
  set_file(file, each("", "P1,Oak,2026-12-14,5,\n", "Your session has expired\n"))
  expect paid() == 2 and Stdout.out == ""
}

test "a date in the year 0 is a mistake in the file" {
  set_payments("P1,Oak,0000-12-14,5,\n")
  expect paid() == 2 and Stdout.out == ""
  expect Log.lines == ["paid: payments: date: has to be in the years 1 to 9999, on line 2"]
}

// Every cell is passed to Python, which can't hold all the values that Stet can.
test "a row is either reported on or refused as a mistake, whatever it holds" (
  name: Text,
  date: time.Date,
  amount: books.Money,
) {
  var row = csv.Writer.for_programs(',')
  row.write_row([name, name, "{date}", "{amount}", name])
  file = each("invoices", "payments")
  first_heading = if file == "invoices" { "number" } else { "id" }
  set_file(file, "{first_heading},customer,date,amount,reference\n{row.take_text()}")

  code = paid()
  expect (code == 0 and Stdout.out.contains("\nGain")) or (code == 2 and Stdout.out == "")
}

fn set_month_with_part_payments() {
  set_invoices("""
    INV-1001,Ashby Bakery,2026-12-01,1000.00
    INV-1002,Ashby Bakery,2026-12-03,240.00
    INV-1004,"Birch, Hale",2026-12-02,1250.40
    INV-1005,"Birch, Hale",2026-12-09,310.15
    CN-31,"Birch, Hale",2026-12-04,-85.50
    INV-1006,Cole & Sons,2026-12-04,420.00
    INV-1009,Dunn Garage,2026-12-05,500.00
    INV-1010,Dunn Garage,2026-12-12,275.00
    INV-1011,Dunn Garage,2026-12-14,225.00
    """)
  set_payments("""
    P1,ASHBY BAKERY,2026-12-14,400.00,INV-1001 first part
    P2,"Birch, Hale",2026-12-15,1460.05,December account
    P3,Cole & Sons,2026-12-17,425.00,inv 1006
    P4,Dunn Garage,2026-12-18,500.00,thanks
    P5,Ashby Bakery,2026-12-21,600.00,INV-1001 the rest
    P6,Cole & Sons,2026-12-29,99.00,"for ""extras"", December"
    """)
  set_decisions("""
    P3,INV-1006,
    P2,INV-1005,295.15
    P2,CN-31,
    P2,INV-1004,1250.40
    P1,INV-1001,400.00
    """)
}

test "decisions enter an instalment, a short payment and an overpayment" {
  set_month_with_part_payments()
  expect paid("--decisions decisions") == 0
  expect Stdout.out == """
    Decided
    P1  2026-12-14  Ashby Bakery    400.00  INV-1001 (400.00)
    P2  2026-12-15  Birch, Hale   1,460.05  INV-1004 + INV-1005 (295.15) - CN-31
    P3  2026-12-17  Cole & Sons     425.00  INV-1006, 5.00 left over

    Matched
    P5  2026-12-21  Ashby Bakery  600.00  INV-1001

    Set aside
    P4  2026-12-18  Dunn Garage  500.00  uncertain  INV-1009
                                         or         INV-1010 + INV-1011

    Unexplained
    P6  2026-12-29  Cole & Sons  99.00  nothing adds up

    Comparison                   payments     money
    Received                            6  3,484.05
    Decided                             3  2,285.05
    Explained by the old module         2  1,100.00
    Explained by this version           2  1,100.00
      certain                           1    600.00
      set aside                         1    500.00
    Gain                                0      0.00

    """
}

fn set_month_with_a_tie() {
  set_invoices("""
    INV-2001,Eden Hall,2026-12-01,95.00
    INV-2002,Eden Hall,2026-12-02,95.00
    INV-2003,Fenn Farm,2026-12-03,200.00
    CN-40,Fenn Farm,2026-12-04,-50.00
    INV-2004,Fenn Farm,2026-12-20,300.00
    INV-2005,Gale Books,2026-12-05,70.00
    """)
  set_payments("""
    Q1,Eden Hall,2026-12-10,95.00,
    Q2,Eden Hall,2026-12-11,95.00,
    Q3,Eden Hall,2026-12-12,95.00,2002
    Q4,Fenn Farm,2026-12-13,280.00,INV-900
    Q5,Fenn Farm,2026-12-14,170.00,
    Q6,Gale Books,2026-12-15,70.00,INV-2005
    Q7,Gale Books,2026-12-16,70.00,
    """)
  set_file(
    "decisions",
    """
      Payment,Number,Amount,Note
      q1,inv-2002,,asked them
      Q4,INV-2004,,paid in advance
      Q4,CN-40,-20.00,
      Q6,,,sent in error
      """,
  )
}

test "decisions settle a tie, overrule dates and references, and hold a payment back" {
  set_month_with_a_tie()
  expect paid("--decisions decisions") == 0
  expect Stdout.out == """
    Decided
    Q1  2026-12-10  Eden Hall    95.00  INV-2002
    Q4  2026-12-13  Fenn Farm   280.00  INV-2004 - CN-40 (20.00)
    Q6  2026-12-15  Gale Books   70.00  no match, 70.00 left over

    Matched
    Q2  2026-12-11  Eden Hall    95.00  INV-2001
    Q5  2026-12-14  Fenn Farm   170.00  INV-2003 - CN-40
    Q7  2026-12-16  Gale Books   70.00  INV-2005

    Unexplained
    Q3  2026-12-12  Eden Hall  95.00  the reference names what a decision settled

    What the old module chose instead
    Q5  2026-12-14  Fenn Farm  170.00  no match

    Comparison                   payments   money
    Received                            7  875.00
    Decided                             3  445.00
    Explained by the old module         2  165.00
    Explained by this version           3  335.00
      certain                           3  335.00
      set aside                         0    0.00
    Gain                                1  170.00

    """
}

test "candidates are only listed for payments that aren't decided" {
  set_month_with_a_tie()
  expect paid("--decisions decisions --candidates") == 0
  expect Stdout.out == """
    Q2  2026-12-11  Eden Hall  95.00
      INV-2001
    Q3  2026-12-12  Eden Hall  95.00
      (none)
    Q5  2026-12-14  Fenn Farm  170.00
      INV-2003 - CN-40
    Q7  2026-12-16  Gale Books  70.00
      INV-2005

    """
}

test "a mistake in the decisions is named, and nothing is printed" {
  (rows, message) = each(
    ("Q9,INV-2001,", "Q9 isn't among the payments"),
    ("Q1,INV-9,", "Q1 is put against INV-9, which isn't among the invoices"),
    ("Q1,,5", "a row for Q1 has an amount but no number"),
    ("Q1,INV-2005,", "Q1 is put against INV-2005, which is another customer's"),
    ("Q5,INV-2003,100\nQ5,CN-40,20", "Q5 is put against CN-40 with the opposite sign"),
    ("Q1,INV-2001,5\nq1,inv-2001,5", "Q1 is put against INV-2001 twice"),
    ("Q1,INV-2001,50.00\nQ2,INV-2001,45.01\n", "Q2 takes more of INV-2001 than is left of it"),
    ("Q5,INV-2003,", "the rows for Q5 add up to more than the payment"),
    ("Q5,CN-40,", "the rows for Q5 add up to less than zero"),
  )
  set_month_with_a_tie()
  set_decisions(rows)
  expect paid("--decisions decisions") == 2 and Stdout.out == ""
  expect Log.lines == ["paid: in the decisions, {message}"]
}

test "a decisions file that's missing, or lacks a column, is refused" {
  expect paid("--decisions decisions") == 2
    and Log.lines == ["paid: decisions: no such file or folder"]
  set_file("decisions", each("", "payment,number\nP4,INV-1009\n", "payment,amount\n"))
  expect paid("--decisions decisions") == 2 and Stdout.out == ""
}

test "if nothing is decided, the report is as it is without decisions" {
  expect paid() == 0
  plain = copy Stdout.out
  set_decisions(each("", ",,\n"))
  expect paid("--decisions decisions") == 0 and Stdout.out == plain
}

test "a part and a leftover are written like the report's other amounts" {
  set_invoices("CN-1,Oak,2026-12-01,-3000\nINV-1,Oak,2026-12-02,9000\n")
  set_payments("P1,Oak,2026-12-14,5000,\n")
  set_decisions("P1,INV-1,2000\nP1,CN-1,-2000\n")
  expect paid("--decisions decisions") == 0
  expect Stdout.out.lines()[1]
    == "P1  2026-12-14  Oak  5,000.00  INV-1 (2,000.00) - CN-1 (2,000.00), 5,000.00 left over"
}

test "the postings are the decisions and the certain matches" {
  set_month_with_part_payments()
  expect exported("postings", "--decisions decisions") == """
    payment,date,customer,number,amount
    P1,2026-12-14,Ashby Bakery,INV-1001,400.00
    P2,2026-12-15,"Birch, Hale",INV-1004,1250.40
    P2,2026-12-15,"Birch, Hale",CN-31,-85.50
    P2,2026-12-15,"Birch, Hale",INV-1005,295.15
    P3,2026-12-17,Cole & Sons,INV-1006,420.00
    P5,2026-12-21,Ashby Bakery,INV-1001,600.00

    """
}

test "the proposals are the matches that are set aside" {
  set_month_with_part_payments()
  expect exported("proposals", "--decisions decisions") == """
    payment,date,customer,number,amount
    P4,2026-12-18,Dunn Garage,INV-1009,500.00

    """
}

test "the exported invoices are what's left open" {
  set_month_with_part_payments()
  expect exported("invoices", "--decisions decisions") == """
    number,customer,date,amount
    INV-1002,Ashby Bakery,2026-12-03,240.00
    INV-1009,Dunn Garage,2026-12-05,500.00
    INV-1005,"Birch, Hale",2026-12-09,15.00
    INV-1010,Dunn Garage,2026-12-12,275.00
    INV-1011,Dunn Garage,2026-12-14,225.00

    """
}

test "the exported payments are what's left over" {
  set_month_with_part_payments()
  expect exported("payments", "--decisions decisions") == """
    id,customer,date,amount,reference
    P3,Cole & Sons,2026-12-17,5.00,inv 1006
    P4,Dunn Garage,2026-12-18,500.00,thanks
    P6,Cole & Sons,2026-12-29,99.00,"for ""extras"", December"

    """
}

test "an export needs no decisions, and has its heading even if it has no rows" {
  (kind, heading) = each(
    ("postings", "payment,date,customer,number,amount"),
    ("proposals", "payment,date,customer,number,amount"),
    ("invoices", "number,customer,date,amount"),
    ("payments", "id,customer,date,amount,reference"),
  )
  set_invoices("")
  set_payments("")
  expect exported(kind) == "{heading}\n"
}

test "postings are oldest first, in file order within a date, however they came about" {
  set_invoices("C,Oak,2026-12-02,1\nB,Oak,2026-12-02,20\nA,Oak,2026-12-01,300\n")
  set_payments("P3,Oak,2026-12-15,5,\nP2,Oak,2026-12-14,311,\nP1,Oak,2026-12-14,5,\n")
  set_decisions("P3,B,5\nP1,B,5\n")
  expect exported("postings", "--decisions decisions") == """
    payment,date,customer,number,amount
    P2,2026-12-14,Oak,A,300.00
    P2,2026-12-14,Oak,C,1.00
    P2,2026-12-14,Oak,B,10.00
    P1,2026-12-14,Oak,B,5.00
    P3,2026-12-15,Oak,B,5.00

    """
}

test "the proposals can be given as decisions" {
  set_file("decisions", exported("proposals"))
  expect paid("--decisions decisions") == 0 and not Stdout.out.contains("Set aside")
  expect Stdout.out.starts_with("Decided\nP4  2026-12-18  Dunn Garage  500.00  INV-1009\n\n")
}

test "an unknown export, or one with --candidates, is refused" {
  expect paid(each("--export report", "--export postings --candidates")) == 2 and Stdout.out == ""
}

test "a second decisions file is refused, so that the first isn't ignored" {
  set_decisions("P4,INV-1009,")
  expect paid("--decisions others --decisions decisions") == 2 and Stdout.out == ""
  expect paid("--decisions decisions --candidates --candidates") == 0
}

test "a row with an amount but no number is still refused" {
  set_invoices("""
    INV-2,Whitmore Brothers Haulage,2026-12-02,50.00
    ,Whitmore Brothers,2026-12-01,100.00
    """)
  set_payments("P1,Whitmore Brothers,2026-12-10,100.00,\n")
  expect paid() == 2 and Stdout.out == ""
  expect Log.lines == ["paid: invoices: number: can't be blank, on line 3"]
}

test "headings in any case and order are read, and exported in the usual ones" {
  set_file(
    "invoices",
    """
      Note,Amount, Date ,Customer,NUMBER,Note
      paid up,,,Whitmore Brothers,,
      ,,,,,
      x, 1250.4 ,2026-12-02,Whitmore Brothers Haulage,INV-2,y
      ,0,2026-12-01,Ashby,INV-1,
      ,75,2026-12-01,Ashby,INV-3,
      """,
  )
  set_file("payments", "Reference,ID,Customer,Date,Amount,Bank\n,P1,ASHBY,2026-12-10,75,x\n")
  expect exported("invoices") == """
    number,customer,date,amount
    INV-2,Whitmore Brothers Haulage,2026-12-02,1250.40
    ,Whitmore Brothers,,

    """
}

test "an invoices file that lacks a heading is refused, even if its rows only have names" {
  set_file("invoices", "number,customer,date\n,Ashby,\n")
  set_payments("")
  expect paid() == 2 and Stdout.out == ""
  expect Log.lines == ["paid: invoices: amount: there's no column with this name, on line 1"]
}

test "an invoice that two payments name is proposed for just the first" {
  set_invoices("""
    INV-1,Ashby,2026-12-01,85.00
    INV-2,Birch,2026-12-02,40.00
    """)
  set_payments("""
    P1,Ashby,2026-12-10,85.00,INV-1
    P2,Ashby,2026-12-11,85.00,INV-1
    P3,Birch,2026-12-12,40.00,
    """)
  expect exported("proposals") == """
    payment,date,customer,number,amount
    P1,2026-12-10,Ashby,INV-1,85.00

    """
}
