loan_id,borrower,security,shares,settlement_days,recalled_on
A,Ash,ACME,12000,1,
B,Elm,ACME,5000,2,2027-01-13
C,Elm,ACME,800,1,2027-01-13
D,Ash,BOLT,300,1,
E,Ash,CORE,50,1,
F,Ash,AMCE,70,1,
