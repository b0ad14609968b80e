loan_id,borrower,security,shares,settlement_days
W-7,Elm,ACME,800,1
