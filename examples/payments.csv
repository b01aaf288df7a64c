FILE,Acme Ltd,2027-01-06,41
BATCH,1,Wages
PAY,1,Ann,1200.00
PAY,2,"Lee, Bo",950.50
NOTE,2,Includes overtime
PAY,3,Cy,800.00
TOTAL,1,3,2950.50
BATCH,2,Suppliers
PAY,4,Bolts & Co,75.25
REV,5,"Lee, Bo",950.50,2
PAY,6,Paper Inc,19.99
TOTAL,2,3,-855.26
END,2,13,2095.24
