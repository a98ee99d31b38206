// What the command matches, sets aside or leaves unexplained, and the candidates that it lists.
import system { FakeEnv, FakeLog, FakeStdout }
import ../main {
  exported, paid, sample_disk, set_decisions, set_invoices, set_payments, start_next_month,
}

with Env = FakeEnv.new(),
  Fs, Disk = sample_disk(),
  Log = FakeLog.new(),
  Stdout, Console = FakeStdout.new()

test "a larger payment outbids a smaller one, and an invoice that's dated later is out of reach" {
  set_invoices("""
    INV-1,Ashby,2026-12-01,60.00
    INV-2,Ashby,2026-12-02,40.00
    INV-3,Birch,2026-12-03,80.00
    INV-4,Birch,2026-12-04,30.00
    CN-1,Birch,2026-12-05,-30.00
    INV-5,Cole,2026-12-20,50.00
    """)
  set_payments("""
    P1,Ashby,2026-12-10,60.00,
    P2,Ashby,2026-12-11,100.00,
    P3,Birch,2026-12-12,80.00,
    P4,Cole,2026-12-13,50.00,
    """)
  expect paid() == 0
  expect Stdout.out == """
    Matched
    P2  2026-12-11  Ashby  100.00  INV-1 + INV-2
    P3  2026-12-12  Birch   80.00  INV-3

    Unexplained
    P1  2026-12-10  Ashby  60.00  what adds up is needed for other payments
    P4  2026-12-13  Cole   50.00  nothing adds up

    What the old module chose instead
    P1  2026-12-10  Ashby   60.00  INV-1
    P2  2026-12-11  Ashby  100.00  no match

    Comparison                   payments   money
    Received                            4  290.00
    Explained by the old module         2  140.00
    Explained by this version           2  180.00
      certain                           2  180.00
      set aside                         0    0.00
    Gain                                0   40.00

    """
}

test "a payment isn't told that nothing adds up when a part payment names its invoice" {
  set_invoices("INV-1001,Ashby,2026-12-01,100.00\n")
  set_payments("""
    P1,Ashby,2026-12-14,40.00,INV-1001
    P2,Ashby,2026-12-15,100.00,
    """)
  expect paid() == 0
  expect Stdout.out == """
    Unexplained
    P1  2026-12-14  Ashby   40.00  nothing adds up with what the reference names
    P2  2026-12-15  Ashby  100.00  what adds up is named by another payment

    What the old module chose instead
    P2  2026-12-15  Ashby  100.00  INV-1001

    Comparison                   payments    money
    Received                            2   140.00
    Explained by the old module         1   100.00
    Explained by this version           0     0.00
      certain                           0     0.00
      set aside                         0     0.00
    Gain                               -1  -100.00

    """
}

test "another payment's reference is only the reason if what it names would add up" {
  set_invoices("""
    INV-1001,Ashby,2026-12-01,100.00
    INV-1002,Ashby,2026-12-01,30.00
    INV-1003,Birch,2026-12-20,80.00
    """)
  set_payments("""
    P1,Ashby,2026-12-14,100.00,INV-1001
    P2,Ashby,2026-12-15,130.00,INV-1002
    P3,Ashby,2026-12-16,55.00,
    P4,Birch,2026-12-17,80.00,
    P5,Birch,2026-12-21,80.00,INV-1003
    """)
  expect paid() == 0
  expect Stdout.out == """
    Matched
    P1  2026-12-14  Ashby  100.00  INV-1001
    P5  2026-12-21  Birch   80.00  INV-1003

    Unexplained
    P2  2026-12-15  Ashby  130.00  what adds up is named by another payment
    P3  2026-12-16  Ashby   55.00  nothing adds up
    P4  2026-12-17  Birch   80.00  nothing adds up

    Comparison                   payments   money
    Received                            5  445.00
    Explained by the old module         2  180.00
    Explained by this version           2  180.00
      certain                           2  180.00
      set aside                         0    0.00
    Gain                                0    0.00

    """
}

test "the largest amounts that are accepted are matched to the cent" {
  set_invoices("A,Oak,2026-12-01,46116860184273879.03\nCN,Oak,2026-12-02,-0.01\n")
  set_payments("P1,Oak,9999-12-31,46116860184273879.02,\n")
  expect paid() == 0
  expect Stdout.out.starts_with("Matched\nP1  9999-12-31  Oak  46,116,860,184,273,879.02  A - CN\n")
}

test "one invoice that's paid twice doesn't put 22 plain payments in doubt" {
  set_invoices("""
    INV-1001,Ashby,2026-12-01,331.90
    INV-1002,Ashby,2026-12-01,796.78
    INV-1003,Ashby,2026-12-01,733.33
    INV-1004,Ashby,2026-12-01,190.94
    INV-1005,Ashby,2026-12-01,504.90
    INV-1006,Ashby,2026-12-01,811.57
    INV-1007,Ashby,2026-12-01,641.35
    INV-1008,Ashby,2026-12-01,840.14
    INV-1009,Ashby,2026-12-01,781.33
    INV-1010,Ashby,2026-12-01,105.88
    INV-1011,Ashby,2026-12-01,813.77
    INV-1012,Ashby,2026-12-01,37.25
    INV-1013,Ashby,2026-12-01,635.03
    INV-1014,Ashby,2026-12-01,359.94
    INV-1015,Ashby,2026-12-01,741.92
    INV-1016,Ashby,2026-12-01,327.14
    INV-1017,Ashby,2026-12-01,271.32
    INV-1018,Ashby,2026-12-01,636.38
    INV-1019,Ashby,2026-12-01,729.06
    INV-1020,Ashby,2026-12-01,740.41
    INV-1021,Ashby,2026-12-01,644.36
    INV-1022,Ashby,2026-12-01,540.53
    INV-2000,Ashby,2026-12-01,50000.00
    """)
  set_payments("""
    P1,Ashby,2026-12-10,331.90,
    P2,Ashby,2026-12-10,796.78,
    P3,Ashby,2026-12-10,733.33,
    P4,Ashby,2026-12-10,190.94,
    P5,Ashby,2026-12-10,504.90,
    P6,Ashby,2026-12-10,811.57,
    P7,Ashby,2026-12-10,641.35,
    P8,Ashby,2026-12-10,840.14,
    P9,Ashby,2026-12-10,781.33,
    P10,Ashby,2026-12-10,105.88,
    P11,Ashby,2026-12-10,813.77,
    P12,Ashby,2026-12-10,37.25,
    P13,Ashby,2026-12-10,635.03,
    P14,Ashby,2026-12-10,359.94,
    P15,Ashby,2026-12-10,741.92,
    P16,Ashby,2026-12-10,327.14,
    P17,Ashby,2026-12-10,271.32,
    P18,Ashby,2026-12-10,636.38,
    P19,Ashby,2026-12-10,729.06,
    P20,Ashby,2026-12-10,740.41,
    P21,Ashby,2026-12-10,644.36,
    P22,Ashby,2026-12-10,540.53,
    P23,Ashby,2026-12-11,50000.00,
    P24,Ashby,2026-12-12,50000.00,
    """)
  expect paid() == 0
  expect Stdout.out == """
    Matched
    P1   2026-12-10  Ashby  331.90  INV-1001
    P2   2026-12-10  Ashby  796.78  INV-1002
    P3   2026-12-10  Ashby  733.33  INV-1003
    P4   2026-12-10  Ashby  190.94  INV-1004
    P5   2026-12-10  Ashby  504.90  INV-1005
    P6   2026-12-10  Ashby  811.57  INV-1006
    P7   2026-12-10  Ashby  641.35  INV-1007
    P8   2026-12-10  Ashby  840.14  INV-1008
    P9   2026-12-10  Ashby  781.33  INV-1009
    P10  2026-12-10  Ashby  105.88  INV-1010
    P11  2026-12-10  Ashby  813.77  INV-1011
    P12  2026-12-10  Ashby   37.25  INV-1012
    P13  2026-12-10  Ashby  635.03  INV-1013
    P14  2026-12-10  Ashby  359.94  INV-1014
    P15  2026-12-10  Ashby  741.92  INV-1015
    P16  2026-12-10  Ashby  327.14  INV-1016
    P17  2026-12-10  Ashby  271.32  INV-1017
    P18  2026-12-10  Ashby  636.38  INV-1018
    P19  2026-12-10  Ashby  729.06  INV-1019
    P20  2026-12-10  Ashby  740.41  INV-1020
    P21  2026-12-10  Ashby  644.36  INV-1021
    P22  2026-12-10  Ashby  540.53  INV-1022

    Set aside
    P23  2026-12-11  Ashby  50,000.00  uncertain  INV-2000
                                       or         no match
    P24  2026-12-12  Ashby  50,000.00  uncertain  no match
                                       or         INV-2000

    Comparison                   payments       money
    Received                           24  112,215.23
    Explained by the old module        23   62,215.23
    Explained by this version          23   62,215.23
      certain                          22   12,215.23
      set aside                         1   50,000.00
    Gain                                0        0.00

    """
}

test "a customer with too many combinations gets the old module's match, as unconfirmed" {
  // The payment is for the first 40 invoices except the second, which is too large, so it isn't a
  // run. The old module finds it at once.
  amounts = List.filled_by(60, i => if i == 1 { 1 << 50 } else { (i + 3).pow(9) % 999_999_999_989 })
  rows = List.filled_by(60, i => "N{i},Oak,2026-12-01,{amounts[i]}\n")
  set_invoices(rows.join(""))
  set_payments("P1,Oak,2026-12-14,{amounts[..40].sum() - amounts[1]},\n")
  expect paid() == 0 and Stdout.out.starts_with("Set aside\n")
  expect Stdout.out.contains("  unconfirmed  N0 + N2 + N3 + ")
  expect Stdout.out.contains(" + N39\n\nUnconfirmed means")

  expect paid("--candidates") == 0 and Stdout.out.ends_with("\n  (there may be more)\n")
}

test "a candidate shows a choice among equal invoices" {
  set_payments("P1,Cole & Sons,2026-12-31,600,\n")
  expect paid("--candidates") == 0
    and Stdout.out.ends_with("\n  INV-1006 + 1 of (INV-1007, INV-1008)\n")
}

test "a candidate shows how many of the equal invoices it takes, and leaves out a later one" {
  set_invoices("""
    INV-1,Ashby,2026-12-01,50.00
    INV-2,Ashby,2026-12-02,50.00
    INV-3,Ashby,2026-12-03,50.00
    INV-4,Ashby,2026-12-04,120.00
    CN-1,Ashby,2026-12-05,-20.00
    INV-5,Ashby,2026-12-20,50.00
    """)
  set_payments("P1,Ashby,2026-12-10,100.00,")
  expect paid("--candidates") == 0
  expect Stdout.out == """
    P1  2026-12-10  Ashby  100.00
      INV-4 - CN-1
      2 of (INV-1, INV-2, INV-3)

    """
}

test "amounts that agree by chance give a certain match, as README.md warns" {
  // Ashby pays INV-2 in advance, and Birch pays an invoice that was cancelled.
  set_invoices("""
    INV-1,Ashby,2026-12-01,250.00
    INV-2,Ashby,2026-12-11,250.00
    INV-3,Birch,2026-12-01,100.00
    CN-1,Birch,2026-12-02,-100.00
    """)
  set_payments("P1,Ashby,2026-12-10,250.00,\nP2,Birch,2026-12-10,100.00,\n")
  expect exported("postings").lines()[1..]
    == ["P1,2026-12-10,Ashby,INV-1,250.00", "P2,2026-12-10,Birch,INV-3,100.00"]
}

test "a payment that was held back is matched next month, as README.md warns" {
  set_invoices("INV-1,Ashby,2026-12-01,250.00")
  set_payments("P1,Ashby,2026-12-10,250.00,")
  set_decisions("P1,,")
  start_next_month("--decisions decisions")
  expect exported("postings").lines()[1..] == ["P1,2026-12-10,Ashby,INV-1,250.00"]
}
