number,customer,date,amount
INV-1001,Ashby Bakery,2026-12-01,360.00
INV-1002,Ashby Bakery,2026-12-03,240.00
INV-1003,Ashby Bakery,2026-12-07,600.00
INV-1004,Birch Dental,2026-12-02,1250.40
INV-1005,Birch Dental,2026-12-09,310.15
CN-31,Birch Dental,2026-12-11,-85.50
INV-1006,Cole & Sons,2026-12-04,420.00
INV-1007,Cole & Sons,2026-12-08,180.00
INV-1008,Cole & Sons,2026-12-10,180.00
INV-1009,Dunn Garage,2026-12-05,500.00
INV-1010,Dunn Garage,2026-12-12,275.00
INV-1011,Dunn Garage,2026-12-14,225.00
