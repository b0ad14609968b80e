loan_id,borrower,security,shares,settlement_days
E-101,Ash,ACME,12000,1
E-102,Elm,ACME,5000,2
