payment,number,amount,note
P4,INV-1009,,Dunn confirmed it by phone
P6,INV-1007,90.00,half now and half in January
