// How the command treats names that the bank has cut short, this month and the next.
import random
import system { FakeEnv, FakeLog, FakeStdout }
import ../books { Payment }
import ../csv_files { read_rows }
import ../main {
  exported, paid, sample_disk, set_decisions, set_invoices, set_payments, start_next_month,
}

with Env = FakeEnv.new(),
  Fs, Disk = sample_disk(),
  Log = FakeLog.new(),
  Stdout, Console = FakeStdout.new()

// Names that clash with each other's cuts. Since ß is one character and SS is two, one customer's
// spellings can have different cuts.
const clashing_names: List<Text> = [
  "Ashby",
  "Whitmore Brothers",
  "WHITMORE BROTHERS",
  "Whitmore Brothers Haulage",
  "Whitmore Brothers Timber",
  "Großmann Baustoffe GmbH",
  "GROSSMANN BAUSTOFFE GMBH",
  "Großmann Baustoffe",
  "GROSSMANN BAUSTOFFE",
  "Grossmann Baustoffhandel",
  "GROSSMANN BAUSTOFF",
]

test "a payment under a name that the bank cut short is the customer's" {
  set_invoices("""
    INV-1,Harrington Building Supplies,2026-12-01,100.00
    INV-2,Ashby Bakery,2026-12-02,350.00
    INV-3,Harrington Building Supplies,2026-12-03,250.00
    INV-4,Harrington Building Supplies,2026-12-04,75.00
    """)
  set_payments("""
    P1,HARRINGTON BUILDIN,2026-12-10,350.00,
    P2,ASHBY BAKERY,2026-12-11,350.00,
    P3,Harrington Buildin,2026-12-12,75.00,INV-4
    """)
  expect paid() == 0
  expect Stdout.out == """
    Matched
    P1  2026-12-10  Harrington Building Supplies  350.00  INV-1 + INV-3
    P2  2026-12-11  Ashby Bakery                  350.00  INV-2
    P3  2026-12-12  Harrington Building Supplies   75.00  INV-4

    Comparison                   payments   money
    Received                            3  775.00
    Explained by the old module         3  775.00
    Explained by this version           3  775.00
      certain                           3  775.00
      set aside                         0    0.00
    Gain                                0    0.00

    """
}

test "only the cut at 18 characters counts, without a space at its end" {
  set_invoices("""
    INV-1,Harrington Building Supplies,2026-12-01,100.00
    INV-2,Whitmore Brothers Haulage,2026-12-02,80.00
    """)
  set_payments("""
    P1,HARRINGTON BUILDI,2026-12-10,100.00,
    P2,HARRINGTON BUILDING,2026-12-11,100.00,
    P3,WHITMORE,2026-12-12,80.00,
    P4,WHITMORE BROTHERS,2026-12-14,80.00,
    """)
  expect paid() == 0
  expect Stdout.out == """
    Matched
    P4  2026-12-14  Whitmore Brothers Haulage  80.00  INV-2

    Unexplained
    P1  2026-12-10  HARRINGTON BUILDI    100.00  the customer has no invoices
    P2  2026-12-11  HARRINGTON BUILDING  100.00  the customer has no invoices
    P3  2026-12-12  WHITMORE              80.00  the customer has no invoices

    Comparison                   payments   money
    Received                            4  360.00
    Explained by the old module         1   80.00
    Explained by this version           1   80.00
      certain                           1   80.00
      set aside                         0    0.00
    Gain                                0    0.00

    """
}

test "an accented letter is one character of a cut name, however it's encoded" {
  set_invoices("""
    INV-1,Cafe\u{301} Beaumont Catering,2026-12-01,90.00
    CN-1,Cafe\u{301} Beaumont Catering,2026-12-02,-15.00
    """)
  set_payments("P1,CAFÉ BEAUMONT CATE,2026-12-10,75.00,")
  expect exported("postings") == """
    payment,date,customer,number,amount
    P1,2026-12-10,Cafe\u{301} Beaumont Catering,INV-1,90.00
    P1,2026-12-10,Cafe\u{301} Beaumont Catering,CN-1,-15.00

    """
}

test "payments under a cut name and a full name are matched together" {
  set_invoices("""
    INV-1,Harrington Building Supplies,2026-12-01,360.00
    INV-2,Harrington Building Supplies,2026-12-03,240.00
    INV-3,Harrington Building Supplies,2026-12-07,600.00
    INV-4,Whitmore Brothers Haulage,2026-12-08,500.00
    INV-5,Whitmore Brothers Haulage,2026-12-09,275.00
    INV-6,Whitmore Brothers Haulage,2026-12-10,225.00
    """)
  set_payments("""
    P1,HARRINGTON BUILDIN,2026-12-14,600.00,
    P2,WHITMORE BROTHERS,2026-12-18,500.00,
    P3,Harrington Building Supplies,2026-12-21,360.00,
    """)
  expect paid() == 0
  expect Stdout.out == """
    Matched
    P1  2026-12-14  Harrington Building Supplies  600.00  INV-3
    P3  2026-12-21  Harrington Building Supplies  360.00  INV-1

    Set aside
    P2  2026-12-18  Whitmore Brothers Haulage  500.00  uncertain  INV-4
                                                       or         INV-5 + INV-6

    What the old module chose instead
    P1  2026-12-14  Harrington Building Supplies  600.00  INV-1 + INV-2
    P3  2026-12-21  Harrington Building Supplies  360.00  no match

    Comparison                   payments     money
    Received                            3  1,460.00
    Explained by the old module         2  1,100.00
    Explained by this version           3  1,460.00
      certain                           2    960.00
      set aside                         1    500.00
    Gain                                1    360.00

    """
}

test "candidates are listed under the full name" {
  set_invoices("""
    INV-1,Whitmore Brothers Haulage,2026-12-01,40.00
    INV-2,Whitmore Brothers Haulage,2026-12-02,25.00
    """)
  set_payments("""
    P1,WHITMORE BROTHERS,2026-12-10,65.00,
    P2,Whitmore Brothers Haulage,2026-12-11,25.00,
    """)
  expect paid("--candidates") == 0
  expect Stdout.out == """
    P1  2026-12-10  Whitmore Brothers Haulage  65.00
      INV-1 + INV-2
    P2  2026-12-11  Whitmore Brothers Haulage  25.00
      INV-2

    """
}

test "a payment under a cut name can be decided, and is exported under the full name" {
  set_invoices("""
    INV-1,Harrington Building Supplies,2026-12-01,100.00
    INV-2,Harrington Building Supplies,2026-12-02,60.00
    """)
  set_payments("""
    P1,HARRINGTON BUILDIN,2026-12-10,120.00,
    P2,HARRINGTON BUILDIN,2026-12-11,7.00,on account
    P3,NORWOOD ELECTRICAL,2026-12-12,60.00,
    """)
  set_decisions("P1,INV-1,")
  expect exported("payments", "--decisions decisions") == """
    id,customer,date,amount,reference
    P1,Harrington Building Supplies,2026-12-10,20.00,
    P2,Harrington Building Supplies,2026-12-11,7.00,on account
    P3,NORWOOD ELECTRICAL,2026-12-12,60.00,

    """
}

test "a cut name that two customers share settles nothing, even by reference or by decision" {
  set_invoices("""
    INV-1,Harrington Building Supplies,2026-12-01,100.00
    INV-2,Harrington Building Services,2026-12-02,60.00
    """)
  set_payments("P1,HARRINGTON BUILDIN,2026-12-10,100.00,{each("", "INV-1")}")
  expect paid() == 0
  expect Stdout.out.starts_with(
    "Unexplained\nP1  2026-12-10  HARRINGTON BUILDIN  100.00  the customer has no invoices\n"
  )

  set_decisions("P1,INV-1,")
  expect paid("--decisions decisions") == 2
}

test "two customers share a cut even if a decision uses up all of one's invoices" {
  set_invoices("""
    INV-1,Harrington Building Supplies,2026-12-01,100.00
    INV-2,Harrington Building Services,2026-12-02,60.00
    """)
  set_payments("""
    P1,Harrington Building Supplies,2026-12-10,100.00,
    P2,HARRINGTON BUILDIN,2026-12-11,60.00,
    """)
  set_decisions("P1,INV-1,")
  expect paid("--decisions decisions") == 0
  expect Stdout.out.contains("HARRINGTON BUILDIN  60.00  the customer has no invoices\n")
}

test "a customer who's only listed by name has no invoices, even by a reference" {
  set_invoices("INV-2,Whitmore Brothers Haulage,2026-12-02,50.00\n,Whitmore Brothers,,\n")
  set_payments("P1,WHITMORE BROTHERS,2026-12-10,50.00,{each("", "INV-2", "INV-1")}\n")
  expect paid() == 0
  expect Stdout.out.starts_with(
    "Unexplained\nP1  2026-12-10  Whitmore Brothers  50.00  the customer has no invoices\n"
  )
}

test "an overpayment, or a payment under a shared cut, doesn't change hands next month" {
  set_invoices("""
    INV-1,Whitmore Brothers,2026-12-01,100.00
    INV-2,Whitmore Brothers Haulage,2026-12-02,50.00
    INV-3,Northfield Primary School,2026-12-03,100.00
    INV-4,Northfield Primary Care,2026-12-04,200.00
    INV-5,Harrington Building Supplies,2026-12-05,75.00
    """)
  set_payments("""
    P1,Whitmore Brothers,2026-12-10,150.00,
    P2,Northfield Primary School,2026-12-11,100.00,
    P3,NORTHFIELD PRIMARY,2026-12-12,200.00,
    P4,HARRINGTON BUILDIN,2026-12-13,75.00,
    """)
  set_decisions("P1,INV-1,")
  expect exported("invoices", "--decisions decisions") == """
    number,customer,date,amount
    INV-2,Whitmore Brothers Haulage,2026-12-02,50.00
    INV-4,Northfield Primary Care,2026-12-04,200.00
    ,Whitmore Brothers,,
    ,Northfield Primary School,,

    """

  start_next_month("--decisions decisions")
  expect paid() == 0
  expect Stdout.out == """
    Unexplained
    P1  2026-12-10  Whitmore Brothers    50.00  the customer has no invoices
    P3  2026-12-12  NORTHFIELD PRIMARY  200.00  the customer has no invoices

    Comparison                   payments   money
    Received                            2  250.00
    Explained by the old module         0    0.00
    Explained by this version           0    0.00
      certain                           0    0.00
      set aside                         0    0.00
    Gain                                0    0.00

    """
}

test "the exports list who has paid up and shares a cut, in the order first listed" {
  set_invoices("""
    INV-2,Whitmore Brothers Haulage,2026-12-02,50.00
    INV-4,Northfield Primary Care,2026-12-04,200.00
    ,Whitmore Brothers,,
    ,Northfield Primary School,,
    ,Ashby Bakery,,
    INV-6,Whitmore Brothers,2027-01-04,80.00
    """)
  set_payments("P5,Northfield Primary Care,2027-01-05,200.00,INV-4\n")
  expect exported("invoices") == """
    number,customer,date,amount
    INV-2,Whitmore Brothers Haulage,2026-12-02,50.00
    INV-6,Whitmore Brothers,2027-01-04,80.00
    ,Northfield Primary Care,,
    ,Northfield Primary School,,

    """
}

test "a customer is listed once, as first spelled, and only if nothing of theirs is open" {
  set_invoices("""
    A,"Whitmore Brothers Haulage, Ltd",2026-12-09,0
    ,WHITMORE BROTHERS TIMBER,,
    B,Whitmore Brothers Timber,2026-12-01,0
    CN,Whitmore Brothers,2026-12-02,-5
    """)
  set_payments("")
  expect exported("invoices") == """
    number,customer,date,amount
    CN,Whitmore Brothers,2026-12-02,-5.00
    ,"Whitmore Brothers Haulage, Ltd",,
    ,WHITMORE BROTHERS TIMBER,,

    """
}

test "a second spelling is only listed if its own cut is shared" {
  set_invoices("""
    A,Großmann Baustoffe GmbH,2026-12-01,1
    B,GROSSMANN BAUSTOFFE GMBH,2026-12-01,1
    C,Grossmann Baustoffhandel,2026-12-01,1
    D,GROSSMANN BAUSTOFFHANDEL,2026-12-01,1
    E,Weißmann Baustoffe GmbH,2026-12-01,1
    F,WEISSMANN BAUSTOFFE GMBH,2026-12-01,1
    """)
  set_payments("")
  expect exported("invoices").lines()[7..] == [",GROSSMANN BAUSTOFFE GMBH,,"]
}

test "a payment under a cut that one spelling shares leaves that spelling in the export" {
  set_invoices("""
    INV-1,Großmann Baustoffe GmbH,2026-12-01,10.00
    INV-2,GROSSMANN BAUSTOFFE GMBH,2026-12-02,20.00
    INV-3,Grossmann Baustoffhandel,2026-12-03,30.00
    """)
  set_payments("P1,GROSSMANN BAUSTOFF,2026-12-10,30.00,")
  expect exported("invoices") == """
    number,customer,date,amount
    INV-1,Großmann Baustoffe GmbH,2026-12-01,10.00
    INV-2,Großmann Baustoffe GmbH,2026-12-02,20.00
    INV-3,Grossmann Baustoffhandel,2026-12-03,30.00
    ,GROSSMANN BAUSTOFFE GMBH,,

    """
}

test "in a run on the exports, every payment is whose it was, or still nobody's" {
  set_time_limit(120s)
  for seed in 0..500 {
    var rng = random.new(u64(seed))
    invoices = List.filled_by(2 + rng.below(5), n => {
      name = clashing_names[rng.below(clashing_names.size)]
      "D{n},{name},2026-12-0{1 + rng.below(3)},{rng.below(3)}\n"
    })

    // Any payment may pay its customer up, and one of 99 is always carried forward.
    payments = List.filled_by(2 * clashing_names.size, n => {
      "P{n},{clashing_names[n / 2]},2026-12-10,{if n % 2 == 0 { 99 } else { 1 + rng.below(4) }},\n"
    })

    set_invoices(invoices.join(""))
    set_payments(payments.join(""))
    for _ in 0..2 {
      start_next_month()
      carried = read_rows<Payment>(Fs.files["payments"].utf8_lossy())
      for payment in read_rows<Payment>(exported("payments")) {
        expect payment.customer == carried.first_where(row => row.id == payment.id)?.customer
      }
    }
  }
}
