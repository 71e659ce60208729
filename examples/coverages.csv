date,claim,coverage,type,amount,reference,accident_date,linked_claim
2021-03-02,A,collision,open,,,2021-03-01,
2021-03-02,A,collision,estimate,1000.00,,,
2021-03-09,B,collision,open,,,,A
2021-04-15,A,collision,payment,1000.00,P1,,
2021-04-16,B,collision,payment,1000.00,P1,,
2021-05-03,A,collision,close,,,,
2021-05-03,B,collision,close,,,,
2021-06-01,B,injury,open,,,,
2021-06-01,B,injury,estimate,2000.00,,,
2022-02-07,A,collision,recovery,400.00,R1,,
2022-05-01,B,injury,payment,1500.00,P2,,
2022-05-01,B,injury,estimate,1900.00,,,
2023-05-01,B,injury,payment,2300.00,P3,,
2023-05-01,B,injury,close,,,,
2022-06-06,C,collision,open,,,2022-06-04,
2022-06-06,C,collision,estimate,4000.00,,,
2022-07-01,C,collision,payment,3000.00,P4,,
2023-01-10,C,collision,payment,1200.00,P5,,
2023-01-10,C,collision,close,,,,
2023-02-01,D,injury-2,open,,,2022-12-31,
2023-02-01,D,injury-2,estimate,1800.00,,,
2023-10-23,E,collision,open,,,2023-10-21,
2023-10-23,E,collision,estimate,5000.00,,,
2023-12-31,E,collision,payment,2000.00,P6,,
