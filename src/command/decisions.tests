// How the command posts the bookkeeper's decisions, and reports on them.
import system { FakeEnv, FakeLog, FakeStdout }
import ../main { paid, sample_disk, set_decisions, set_file, set_invoices, set_payments }

with Env = FakeEnv.new(),
  Fs, Disk = sample_disk(),
  Log = FakeLog.new(),
  Stdout, Console = FakeStdout.new()

pub fn set_month_with_part_payments() {
  set_invoices("""
    INV-1001,Ashby Bakery,2026-12-01,1000.00
    INV-1002,Ashby Bakery,2026-12-03,240.00
    INV-1004,"Birch, Hale",2026-12-02,1250.40
    INV-1005,"Birch, Hale",2026-12-09,310.15
    CN-31,"Birch, Hale",2026-12-04,-85.50
    INV-1006,Cole & Sons,2026-12-04,420.00
    INV-1009,Dunn Garage,2026-12-05,500.00
    INV-1010,Dunn Garage,2026-12-12,275.00
    INV-1011,Dunn Garage,2026-12-14,225.00
    """)
  set_payments("""
    P1,ASHBY BAKERY,2026-12-14,400.00,INV-1001 first part
    P2,"Birch, Hale",2026-12-15,1460.05,December account
    P3,Cole & Sons,2026-12-17,425.00,inv 1006
    P4,Dunn Garage,2026-12-18,500.00,thanks
    P5,Ashby Bakery,2026-12-21,600.00,INV-1001 the rest
    P6,Cole & Sons,2026-12-29,99.00,"for ""extras"", December"
    """)
  set_decisions("""
    P3,INV-1006,
    P2,INV-1005,295.15
    P2,CN-31,
    P2,INV-1004,1250.40
    P1,INV-1001,400.00
    """)
}

fn set_month_with_a_tie() {
  set_invoices("""
    INV-2001,Eden Hall,2026-12-01,95.00
    INV-2002,Eden Hall,2026-12-02,95.00
    INV-2003,Fenn Farm,2026-12-03,200.00
    CN-40,Fenn Farm,2026-12-04,-50.00
    INV-2004,Fenn Farm,2026-12-20,300.00
    INV-2005,Gale Books,2026-12-05,70.00
    """)
  set_payments("""
    Q1,Eden Hall,2026-12-10,95.00,
    Q2,Eden Hall,2026-12-11,95.00,
    Q3,Eden Hall,2026-12-12,95.00,2002
    Q4,Fenn Farm,2026-12-13,280.00,INV-900
    Q5,Fenn Farm,2026-12-14,170.00,
    Q6,Gale Books,2026-12-15,70.00,INV-2005
    Q7,Gale Books,2026-12-16,70.00,
    """)
  set_file(
    "decisions",
    """
      Payment,Number,Amount,Note
      q1,inv-2002,,asked them
      Q4,INV-2004,,paid in advance
      Q4,CN-40,-20.00,
      Q6,,,sent in error
      """,
  )
}

test "decisions enter an instalment, a short payment and an overpayment" {
  set_month_with_part_payments()
  expect paid("--decisions decisions") == 0
  expect Stdout.out == """
    Decided
    P1  2026-12-14  Ashby Bakery    400.00  INV-1001 (400.00)
    P2  2026-12-15  Birch, Hale   1,460.05  INV-1004 + INV-1005 (295.15) - CN-31
    P3  2026-12-17  Cole & Sons     425.00  INV-1006, 5.00 left over

    Matched
    P5  2026-12-21  Ashby Bakery  600.00  INV-1001

    Set aside
    P4  2026-12-18  Dunn Garage  500.00  uncertain  INV-1009
                                         or         INV-1010 + INV-1011

    Unexplained
    P6  2026-12-29  Cole & Sons  99.00  nothing adds up

    Comparison                   payments     money
    Received                            6  3,484.05
    Decided                             3  2,285.05
    Explained by the old module         2  1,100.00
    Explained by this version           2  1,100.00
      certain                           1    600.00
      set aside                         1    500.00
    Gain                                0      0.00

    """
}

test "decisions settle a tie, overrule dates and references, and hold a payment back" {
  set_month_with_a_tie()
  expect paid("--decisions decisions") == 0
  expect Stdout.out == """
    Decided
    Q1  2026-12-10  Eden Hall    95.00  INV-2002
    Q4  2026-12-13  Fenn Farm   280.00  INV-2004 - CN-40 (20.00)
    Q6  2026-12-15  Gale Books   70.00  no match, 70.00 left over

    Matched
    Q2  2026-12-11  Eden Hall    95.00  INV-2001
    Q5  2026-12-14  Fenn Farm   170.00  INV-2003 - CN-40
    Q7  2026-12-16  Gale Books   70.00  INV-2005

    Unexplained
    Q3  2026-12-12  Eden Hall  95.00  the reference names what a decision settled

    What the old module chose instead
    Q5  2026-12-14  Fenn Farm  170.00  no match

    Comparison                   payments   money
    Received                            7  875.00
    Decided                             3  445.00
    Explained by the old module         2  165.00
    Explained by this version           3  335.00
      certain                           3  335.00
      set aside                         0    0.00
    Gain                                1  170.00

    """
}

test "a part and a leftover are written like the report's other amounts" {
  set_invoices("CN-1,Oak,2026-12-01,-3000\nINV-1,Oak,2026-12-02,9000\n")
  set_payments("P1,Oak,2026-12-14,5000,\n")
  set_decisions("P1,INV-1,2000\nP1,CN-1,-2000\n")
  expect paid("--decisions decisions") == 0
  expect Stdout.out.lines()[1]
    == "P1  2026-12-14  Oak  5,000.00  INV-1 (2,000.00) - CN-1 (2,000.00), 5,000.00 left over"
}

test "if nothing is decided, the report is as it is without decisions" {
  expect paid() == 0
  plain = copy Stdout.out
  set_decisions(each("", ",,\n"))
  expect paid("--decisions decisions") == 0 and Stdout.out == plain
}

test "candidates are only listed for payments that aren't decided" {
  set_month_with_a_tie()
  expect paid("--decisions decisions --candidates") == 0
  expect Stdout.out == """
    Q2  2026-12-11  Eden Hall  95.00
      INV-2001
    Q3  2026-12-12  Eden Hall  95.00
      (none)
    Q5  2026-12-14  Fenn Farm  170.00
      INV-2003 - CN-40
    Q7  2026-12-16  Gale Books  70.00
      INV-2005

    """
}

test "a mistake in the decisions is named, and nothing is printed" {
  (rows, message) = each(
    ("Q9,INV-2001,", "Q9 isn't among the payments"),
    ("Q1,INV-9,", "Q1 is put against INV-9, which isn't among the invoices"),
    ("Q1,,5", "a row for Q1 has an amount but no number"),
    ("Q1,INV-2005,", "Q1 is put against INV-2005, which is another customer's"),
    ("Q5,INV-2003,100\nQ5,CN-40,20", "Q5 is put against CN-40 with the opposite sign"),
    ("Q1,INV-2001,5\nq1,inv-2001,5", "Q1 is put against INV-2001 twice"),
    ("Q1,INV-2001,50.00\nQ2,INV-2001,45.01\n", "Q2 takes more of INV-2001 than is left of it"),
    ("Q5,INV-2003,", "the rows for Q5 add up to more than the payment"),
    ("Q5,CN-40,", "the rows for Q5 add up to less than zero"),
  )
  set_month_with_a_tie()
  set_decisions(rows)
  expect paid("--decisions decisions") == 2 and Stdout.out == ""
  expect Log.lines == ["paid: in the decisions, {message}"]
}
