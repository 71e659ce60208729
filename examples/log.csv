date,claim,coverage,type,amount,reference,accident_date,linked_claim
2021-03-02,A-100,collision,open,,,2021-03-01,
2021-03-02,A-100,collision,estimate,8000.00,,,
2021-03-09,A-107,collision,open,,,2021-03-01,
2021-03-09,A-107,collision,estimate,8000.00,,,
2021-04-15,A-100,collision,payment,7450.25,CHK-1,,
2021-04-16,A-107,collision,payment,7450.25,CHK-1,,
2021-05-03,A-107,,link,,,,A-100
2021-05-03,A-107,collision,close,,,,
2021-05-20,A-100,collision,close,,,,
2021-08-12,A-131,injury,open,,,2021-08-10,
2021-08-12,A-131,injury,estimate,15000.00,,,
2021-11-30,A-131,injury,payment,12000.00,CHK-2,,
2021-11-30,A-131,injury,close,,,,
2022-01-10,A-160,glass,open,,,2021-12-28,
2022-01-14,A-160,glass,payment,420.00,CHK-3,,
2022-01-14,A-160,glass,close,,,,
2022-02-07,A-100,collision,reopen,,,,
2022-02-07,A-100,collision,recovery,3100.00,SUB-1,,
2022-02-08,A-100,collision,close,,,,
2022-06-06,B-204,collision,open,,,2022-06-04,
2022-06-06,B-204,collision,estimate,5000.00,,,
2022-06-06,B-204,injury,open,,,,
2022-06-06,B-204,injury,estimate,20000.00,,,
2022-07-01,B-204,collision,payment,5230.50,CHK-4,,
2022-07-01,B-204,collision,close,,,,
2022-07-01,B-204,injury,close,,,,
2022-07-01,B-204,injury,reopen,,,,
2022-07-01,B-204,injury,estimate,20000.00,,,
2023-03-15,A-131,injury,reopen,,,,
2023-03-15,A-131,injury,estimate,40000.00,,,
2023-05-02,B-204,injury,payment,19500.00,CHK-5,,
2023-05-02,B-204,injury,close,,,,
2023-09-01,A-131,injury,payment,9000.00,CHK-6,,
2023-10-23,C-310,collision,open,,,2023-10-21,
2023-10-23,C-310,collision,estimate,6500.00,,,
2023-12-31,C-310,collision,payment,2000.00,CHK-7,,
