// The four exports that close a month.
import system { FakeEnv, FakeLog, FakeStdout }
import ../main { exported, paid, sample_disk, set_decisions, set_file, set_invoices, set_payments }
import ./decisions { set_month_with_part_payments }

with Env = FakeEnv.new(),
  Fs, Disk = sample_disk(),
  Log = FakeLog.new(),
  Stdout, Console = FakeStdout.new()

test "the postings are the decisions and the certain matches" {
  set_month_with_part_payments()
  expect exported("postings", "--decisions decisions") == """
    payment,date,customer,number,amount
    P1,2026-12-14,Ashby Bakery,INV-1001,400.00
    P2,2026-12-15,"Birch, Hale",INV-1004,1250.40
    P2,2026-12-15,"Birch, Hale",CN-31,-85.50
    P2,2026-12-15,"Birch, Hale",INV-1005,295.15
    P3,2026-12-17,Cole & Sons,INV-1006,420.00
    P5,2026-12-21,Ashby Bakery,INV-1001,600.00

    """
}

test "postings are oldest first, in file order within a date, however they came about" {
  set_invoices("C,Oak,2026-12-02,1\nB,Oak,2026-12-02,20\nA,Oak,2026-12-01,300\n")
  set_payments("P3,Oak,2026-12-15,5,\nP2,Oak,2026-12-14,311,\nP1,Oak,2026-12-14,5,\n")
  set_decisions("P3,B,5\nP1,B,5\n")
  expect exported("postings", "--decisions decisions") == """
    payment,date,customer,number,amount
    P2,2026-12-14,Oak,A,300.00
    P2,2026-12-14,Oak,C,1.00
    P2,2026-12-14,Oak,B,10.00
    P1,2026-12-14,Oak,B,5.00
    P3,2026-12-15,Oak,B,5.00

    """
}

test "the proposals are the matches that are set aside" {
  set_month_with_part_payments()
  expect exported("proposals", "--decisions decisions") == """
    payment,date,customer,number,amount
    P4,2026-12-18,Dunn Garage,INV-1009,500.00

    """
}

test "an invoice that two payments name is proposed for just the first" {
  set_invoices("""
    INV-1,Ashby,2026-12-01,85.00
    INV-2,Birch,2026-12-02,40.00
    """)
  set_payments("""
    P1,Ashby,2026-12-10,85.00,INV-1
    P2,Ashby,2026-12-11,85.00,INV-1
    P3,Birch,2026-12-12,40.00,
    """)
  expect exported("proposals") == """
    payment,date,customer,number,amount
    P1,2026-12-10,Ashby,INV-1,85.00

    """
}

test "the proposals can be given as decisions" {
  set_file("decisions", exported("proposals"))
  expect paid("--decisions decisions") == 0 and not Stdout.out.contains("Set aside")
  expect Stdout.out.starts_with("Decided\nP4  2026-12-18  Dunn Garage  500.00  INV-1009\n\n")
}

test "the exported invoices are what's left open" {
  set_month_with_part_payments()
  expect exported("invoices", "--decisions decisions") == """
    number,customer,date,amount
    INV-1002,Ashby Bakery,2026-12-03,240.00
    INV-1009,Dunn Garage,2026-12-05,500.00
    INV-1005,"Birch, Hale",2026-12-09,15.00
    INV-1010,Dunn Garage,2026-12-12,275.00
    INV-1011,Dunn Garage,2026-12-14,225.00

    """
}

test "the exported payments are what's left over" {
  set_month_with_part_payments()
  expect exported("payments", "--decisions decisions") == """
    id,customer,date,amount,reference
    P3,Cole & Sons,2026-12-17,5.00,inv 1006
    P4,Dunn Garage,2026-12-18,500.00,thanks
    P6,Cole & Sons,2026-12-29,99.00,"for ""extras"", December"

    """
}

test "an export needs no decisions, and has its heading even if it has no rows" {
  (kind, heading) = each(
    ("postings", "payment,date,customer,number,amount"),
    ("proposals", "payment,date,customer,number,amount"),
    ("invoices", "number,customer,date,amount"),
    ("payments", "id,customer,date,amount,reference"),
  )
  set_invoices("")
  set_payments("")
  expect exported(kind) == "{heading}\n"
}

test "headings in any case and order are read, and exported in the usual ones" {
  set_file(
    "invoices",
    """
      Note,Amount, Date ,Customer,NUMBER,Note
      paid up,,,Whitmore Brothers,,
      ,,,,,
      x, 1250.4 ,2026-12-02,Whitmore Brothers Haulage,INV-2,y
      ,0,2026-12-01,Ashby,INV-1,
      ,75,2026-12-01,Ashby,INV-3,
      """,
  )
  set_file("payments", "Reference,ID,Customer,Date,Amount,Bank\n,P1,ASHBY,2026-12-10,75,x\n")
  expect exported("invoices") == """
    number,customer,date,amount
    INV-2,Whitmore Brothers Haulage,2026-12-02,1250.40
    ,Whitmore Brothers,,

    """
}
