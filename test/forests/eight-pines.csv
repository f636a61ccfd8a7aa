plot,type,volume,cost
P1,pine,40,2
P2,pine,44,3
P3,pine,48,2.5
P4,pine,52,4.5
P5,pine,36,2
P6,pine,60,3
P7,pine,44,2.5
P8,pine,56,4.5
O1,oak,10,5
O2,oak,25,6
O3,oak,31,10
O4,oak,18,7
