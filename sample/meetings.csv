meeting_id,security,record_date
M3,ACME,2027-02-10
M2,BOLT,2027-02-01
M1,ACME,2027-01-20
M0,CORE,2027-01-12
M4,DUNE,2027-01-20
