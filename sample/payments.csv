id,customer,date,amount,reference
P1,ASHBY BAKERY,2026-12-14,600.00,
P2,Birch Dental,2026-12-15,1475.05,December account
P3,Cole & Sons,2026-12-17,600.00,inv 1006/1008
P4,Dunn Garage,2026-12-18,500.00,thanks
P5,Ashby Bakery,2026-12-21,360.00,
P6,Cole & Sons,2026-12-29,99.00,
