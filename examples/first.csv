date,claim,coverage,type,amount,reference,accident_date,linked_claim
2021-03-02,A,injury,open,,,2021-03-01,
2021-03-02,A,injury,estimate,5000,,,
2021-04-15,A,injury,payment,4000,CHK-1,,
2021-04-16,B,injury,payment,4000,CHK-1,,A
2021-05-20,A,injury,close,,,,
2022-02-07,A,injury,reopen,,,,
2022-02-07,A,injury,estimate,3000,,,
2022-12-31,A,injury,payment,1000,CHK-2,,
