// How references decide what the command matches.
import system { FakeEnv, FakeLog, FakeStdout }
import ../main { paid, sample_disk, set_decisions, set_invoices, set_payments }

with Env = FakeEnv.new(),
  Fs, Disk = sample_disk(),
  Log = FakeLog.new(),
  Stdout, Console = FakeStdout.new()

test "an instalment on \"Invoice no. 1002\" doesn't settle another invoice" {
  set_invoices("""
    INV-1001,Ashby,2026-12-01,100.00
    INV-1002,Ashby,2026-12-02,250.00
    INV-1003,Birch,2026-12-03,60.00
    INV-1004,Birch,2026-12-04,60.00
    INV-1005,Cole,2026-12-05,40.00
    INV-1006,Dunn,2026-12-06,30.00
    INV-1007,Dunn,2026-12-07,30.00
    """)
  set_payments("""
    P1,Ashby,2026-12-20,100.00,Invoice no. 1002
    P2,Birch,2026-12-21,60.00,Inv. No. 1004
    P3,Cole,2026-12-22,40.00,invoice number 1003
    P4,Dunn,2026-12-23,30.00,Order no 1007
    """)
  expect paid() == 0
  expect Stdout.out == """
    Matched
    P2  2026-12-21  Birch  60.00  INV-1004

    Set aside
    P4  2026-12-23  Dunn  30.00  uncertain  INV-1006
                                 or         INV-1007

    Unexplained
    P1  2026-12-20  Ashby  100.00  nothing adds up with what the reference names
    P3  2026-12-22  Cole    40.00  the reference names another customer's invoice

    What the old module chose instead
    P3  2026-12-22  Cole  40.00  INV-1005

    Comparison                   payments   money
    Received                            4  230.00
    Explained by the old module         3  130.00
    Explained by this version           2   90.00
      certain                           1   60.00
      set aside                         1   30.00
    Gain                               -1  -40.00

    """
}

test "every number in a list of invoices is read, however short" {
  set_invoices("""
    41,Ashby,2026-12-01,100.00
    42,Ashby,2026-12-02,250.00
    43,Ashby,2026-12-03,200.00
    INV-51,Birch,2026-12-04,10.00
    INV-52,Birch,2026-12-05,20.00
    INV-53,Birch,2026-12-06,20.00
    INV-7,Cole,2026-12-07,5.00
    INV-8,Cole,2026-12-08,15.00
    INV-9,Cole,2026-12-09,15.00
    INV-61,Dunn,2026-12-10,45.00
    INV-62,Dunn,2026-12-11,45.00
    INV-71,Eden,2026-12-12,80.00
    """)
  set_payments("""
    P1,Ashby,2026-12-20,300.00,Invoices 41 and 42
    P2,Birch,2026-12-21,30.00,INV-51/53
    P3,Cole,2026-12-22,20.00,invoice nos 7 & 9
    P4,Dunn,2026-12-23,45.00,62
    P5,Eden,2026-12-24,80.00,"Invoice 71, 9 Dec 2026"
    """)
  expect paid() == 0
  expect Stdout.out == """
    Matched
    P2  2026-12-21  Birch  30.00  INV-51 + INV-53
    P3  2026-12-22  Cole   20.00  INV-7 + INV-9
    P5  2026-12-24  Eden   80.00  INV-71

    Set aside
    P4  2026-12-23  Dunn  45.00  uncertain  INV-61
                                 or         INV-62

    Unexplained
    P1  2026-12-20  Ashby  300.00  nothing adds up with what the reference names

    Comparison                   payments   money
    Received                            5  475.00
    Explained by the old module         4  175.00
    Explained by this version           4  175.00
      certain                           3  130.00
      set aside                         1   45.00
    Gain                                0    0.00

    """
}

test "a date or an amount isn't read as a number" {
  set_invoices("""
    INV-250,Ashby,2026-12-01,100.00
    INV-251,Ashby,2026-12-02,150.00
    INV-252,Ashby,2026-12-03,250.00
    2027/001,Birch,2026-12-04,100.00
    2027/002,Birch,2026-12-05,100.00
    INV-2026,Hart,2026-12-06,55.00
    INV-2030,Cole,2026-12-07,10.00
    INV-2031,Dunn,2026-12-08,250.00
    INV-11,Eden,2026-12-09,35.00
    INV-12,Eden,2026-12-10,35.00
    2027/003,Fenn,2026-12-11,60.00
    2027/004,Fenn,2026-12-12,60.00
    """)
  set_payments("""
    P1,Ashby,2027-01-07,250.00,£250
    P2,Birch,2027-01-08,100.00,2027/01/08
    P3,Cole,2027-01-09,10.00,"INV-2030 Dec 14, 2026"
    P4,Dunn,2027-01-10,250.00,2031 250€
    P5,Eden,2027-01-11,35.00,INV-12 Dec 2026
    P6,Fenn,2027-01-12,60.00,2027/004 paid 2027.01.08
    """)
  expect paid() == 0
  expect Stdout.out == """
    Matched
    P3  2027-01-09  Cole   10.00  INV-2030
    P4  2027-01-10  Dunn  250.00  INV-2031
    P5  2027-01-11  Eden   35.00  INV-12
    P6  2027-01-12  Fenn   60.00  2027/004

    Set aside
    P1  2027-01-07  Ashby  250.00  uncertain  INV-252
                                   or         INV-250 + INV-251
    P2  2027-01-08  Birch  100.00  uncertain  2027/001
                                   or         2027/002

    What the old module chose instead
    P1  2027-01-07  Ashby  250.00  INV-250 + INV-251

    Comparison                   payments   money
    Received                            6  705.00
    Explained by the old module         6  705.00
    Explained by this version           6  705.00
      certain                           4  355.00
      set aside                         2  350.00
    Gain                                0    0.00

    """
}

test "a number that looks like a date isn't read after another number and a space" {
  set_invoices("""
    2027/01/07,Ashby,2026-12-01,10.00
    2027/01/08,Ashby,2026-12-02,20.00
    2027/01/09,Ashby,2026-12-03,20.00
    2027/02/07,Birch,2026-12-04,10.00
    2027/02/08,Birch,2026-12-05,20.00
    2027/02/09,Birch,2026-12-06,20.00
    INV-1001,Cole,2026-12-07,45.00
    INV-1002,Cole,2026-12-08,45.00
    """)
  set_payments("""
    P1,Ashby,2026-12-20,30.00,2027/01/07 2027/01/09
    P2,Birch,2026-12-21,30.00,2027/02/07 and 2027/02/09
    P3,Cole,2026-12-22,45.00,INV-1002/02/03
    """)
  expect paid() == 0
  expect Stdout.out == """
    Matched
    P2  2026-12-21  Birch  30.00  2027/02/07 + 2027/02/09
    P3  2026-12-22  Cole   45.00  INV-1002

    Set aside
    P1  2026-12-20  Ashby  30.00  uncertain  2027/01/07 + 2027/01/08
                                  or         2027/01/07 + 2027/01/09

    Comparison                   payments   money
    Received                            3  105.00
    Explained by the old module         3  105.00
    Explained by this version           3  105.00
      certain                           2   75.00
      set aside                         1   30.00
    Gain                                0    0.00

    """
}

test "an ordinal, a date, and digits after an amount name nothing, but \"invs\" and \"less\" do" {
  set_invoices("""
    INV-2,Ashby,2026-12-01,15.00
    INV-71,Ashby,2026-12-02,80.00
    INV-1003,Birch,2026-12-03,250.00
    INV-1004,Birch,2026-12-04,250.00
    INV-41,Cole,2026-12-05,35.00
    INV-42,Cole,2026-12-06,35.00
    INV-501,Dunn,2026-12-07,130.00
    CN-601,Dunn,2026-12-08,-30.00
    CN-602,Dunn,2026-12-09,-30.00
    INV-10,Eden,2026-12-10,60.00
    INV-11,Eden,2026-12-11,60.00
    """)
  set_payments("""
    P1,Ashby,2026-12-20,80.00,"Invoice 71, 2nd part"
    P2,Birch,2026-12-21,250.00,£250 1004
    P3,Cole,2026-12-22,35.00,invs 42
    P4,Dunn,2026-12-23,100.00,501 less 602
    P5,Eden,2026-12-24,60.00,Invoices 10/11/12
    """)
  expect paid() == 0
  expect Stdout.out == """
    Matched
    P1  2026-12-20  Ashby   80.00  INV-71
    P3  2026-12-22  Cole    35.00  INV-42
    P4  2026-12-23  Dunn   100.00  INV-501 - CN-602

    Set aside
    P2  2026-12-21  Birch  250.00  uncertain  INV-1003
                                   or         INV-1004
    P5  2026-12-24  Eden    60.00  uncertain  INV-10
                                   or         INV-11

    Comparison                   payments   money
    Received                            5  525.00
    Explained by the old module         5  525.00
    Explained by this version           5  525.00
      certain                           3  215.00
      set aside                         2  310.00
    Gain                                0    0.00

    """
}

test "a credit note doesn't hide an invoice with the same digits" {
  set_invoices("""
    1001,Ashby,2026-12-01,100.00
    1002,Ashby,2026-12-02,250.00
    1003,Birch,2026-12-03,130.00
    CN-1002,Birch,2026-12-04,-30.00
    INV-1004,Cole,2026-12-05,70.00
    INV-1005,Cole,2026-12-06,70.00
    CN-1005,Cole,2026-12-07,-20.00
    """)
  set_payments("""
    P1,Ashby,2026-12-20,100.00,INV 1002
    P2,Birch,2026-12-21,100.00,1003 CN-1002
    P3,Cole,2026-12-22,70.00,1005
    P4,Ashby,2026-12-23,250.00,Invoice 1002
    """)
  expect paid() == 0
  expect Stdout.out == """
    Matched
    P2  2026-12-21  Birch  100.00  1003 - CN-1002
    P3  2026-12-22  Cole    70.00  INV-1005
    P4  2026-12-23  Ashby  250.00  1002

    Unexplained
    P1  2026-12-20  Ashby  100.00  nothing adds up with what the reference names

    Comparison                   payments   money
    Received                            4  520.00
    Explained by the old module         3  420.00
    Explained by this version           3  420.00
      certain                           3  420.00
      set aside                         0    0.00
    Gain                                0    0.00

    """
}

test "a credit note that a decision used up hides no invoice, however it's numbered" {
  set_invoices("""
    1001,Ashby,2026-12-01,100.00
    1002,Ashby,2026-12-02,250.00
    1003,Birch,2026-12-03,130.00
    RET-1002,Birch,2026-12-04,-30.00
    """)
  set_payments("P1,Birch,2026-12-19,100.00,1003\nP2,Ashby,2026-12-20,100.00,INV 1002\n")
  set_decisions("P1,1003,\nP1,RET-1002,\n")
  expect paid("--decisions decisions") == 0
  expect Stdout.out.contains("Ashby  100.00  nothing adds up with what the reference names\n")
}

test "a payment for an invoice that's no longer open doesn't settle another" {
  set_invoices("INV-1001,Ashby,2026-12-01,95.00\n")
  set_payments("P1,Ashby,2026-12-14,95.00,INV-900\n")
  expect paid() == 0
  expect Stdout.out == """
    Unexplained
    P1  2026-12-14  Ashby  95.00  the reference quotes a number that isn't open

    What the old module chose instead
    P1  2026-12-14  Ashby  95.00  INV-1001

    Comparison                   payments   money
    Received                            1   95.00
    Explained by the old module         1   95.00
    Explained by this version           0    0.00
      certain                           0    0.00
      set aside                         0    0.00
    Gain                               -1  -95.00

    """
}

test "a payment that quotes a closed number keeps what it names, and competes for nothing else" {
  set_invoices("""
    INV-1001,Ashby,2026-12-01,95.00
    INV-1002,Ashby,2026-12-02,95.00
    INV-1003,Birch,2026-12-01,60.00
    """)
  set_payments("""
    P1,Ashby,2026-12-14,190.00,Invoice #900 and INV-1001
    P2,Ashby,2026-12-15,95.00,
    P3,Birch,2026-12-16,60.00,inv 0901
    P4,Birch,2026-12-17,60.00,
    """)
  expect paid() == 0
  expect Stdout.out == """
    Matched
    P2  2026-12-15  Ashby  95.00  INV-1002
    P4  2026-12-17  Birch  60.00  INV-1003

    Unexplained
    P1  2026-12-14  Ashby  190.00  the reference quotes a number that isn't open
    P3  2026-12-16  Birch   60.00  the reference quotes a number that isn't open

    What the old module chose instead
    P1  2026-12-14  Ashby  190.00  INV-1001 + INV-1002
    P2  2026-12-15  Ashby   95.00  no match
    P3  2026-12-16  Birch   60.00  INV-1003
    P4  2026-12-17  Birch   60.00  no match

    Comparison                   payments   money
    Received                            4  405.00
    Explained by the old module         2  250.00
    Explained by this version           2  155.00
      certain                           2  155.00
      set aside                         0    0.00
    Gain                                0  -95.00

    """

  expect paid("--candidates") == 0
  expect Stdout.out == """
    P1  2026-12-14  Ashby  190.00
      (none)
    P2  2026-12-15  Ashby  95.00
      INV-1002
    P3  2026-12-16  Birch  60.00
      (none)
    P4  2026-12-17  Birch  60.00
      INV-1003

    """
}

test "a closed number doesn't spoil a reference that adds up, or hide a worse reason" {
  set_invoices("""
    INV-1001,Ashby,2026-12-01,95.00
    INV-1002,Ashby,2026-12-01,41.00
    INV-1003,Ashby,2026-12-01,300.00
    INV-1004,Ashby,2026-12-01,7.00
    INV-1005,Ashby,2026-12-01,58.00
    INV-1006,Birch,2026-12-01,20.00
    INV-1007,Ashby,2026-12-01,13.00
    """)
  set_payments("""
    P1,Ashby,2026-12-14,95.00,INV-1001 replaces INV-900
    P2,Ashby,2026-12-15,41.00,order 900
    P3,Ashby,2026-12-16,307.00,invoice 01003
    P4,Ashby,2026-12-17,58.00,900
    P5,Ashby,2026-12-18,20.00,INV-900 INV-1006
    P6,Cole,2026-12-19,13.00,INV-900
    """)
  expect paid() == 0
  expect Stdout.out == """
    Matched
    P1  2026-12-14  Ashby   95.00  INV-1001
    P2  2026-12-15  Ashby   41.00  INV-1002
    P3  2026-12-16  Ashby  307.00  INV-1003 + INV-1004
    P4  2026-12-17  Ashby   58.00  INV-1005

    Unexplained
    P5  2026-12-18  Ashby  20.00  the reference names another customer's invoice
    P6  2026-12-19  Cole   13.00  the customer has no invoices

    Comparison                   payments   money
    Received                            6  534.00
    Explained by the old module         4  501.00
    Explained by this version           4  501.00
      certain                           4  501.00
      set aside                         0    0.00
    Gain                                0    0.00

    """
}

test "a number that a decision used up gives its letters to the rule for closed numbers" {
  set_invoices("R-1,Oak,2026-12-01,50\nINV-2,Oak,2026-12-02,70\n")
  set_payments("P1,Oak,2026-12-14,50,\nP2,Oak,2026-12-15,70,R-9\n")
  set_decisions("P1,R-1,\n")
  expect paid("--decisions decisions") == 0
  expect Stdout.out.contains("70.00  the reference quotes a number that isn't open\n")
}
