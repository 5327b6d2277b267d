Date        City               Cost  Hours  Allowed  By
2027-05-01  (no concert)
2027-05-02  Budapest
2027-05-03  (no concert)
2027-05-04  Warsaw         7,667.00   9.25       32  coach
2027-05-05  (no concert)
2027-05-06  Vienna         9,006.00    9.5       32  coach
2027-05-07  (no concert)
2027-05-08  (no concert)
2027-05-09  Ljubljana      4,808.00   4.75       56  coach
2027-05-10  Milan          5,837.00   6.75        8  coach
2027-05-11  Lyon           5,808.00   5.75        8  coach
2027-05-12  (no concert)
2027-05-13  Paris          5,725.00   6.75       32  coach
2027-05-14  Amsterdam      7,170.00    7.5        8  coach
2027-05-15  London         6,182.00    6.5        8  coach
2027-05-16  (no concert)
2027-05-17  Brussels       5,319.00      6       32  coach
2027-05-18  Luxembourg     3,215.00    3.5        8  coach
2027-05-19  Cologne        3,365.00      3        8  coach
2027-05-20  (no concert)
2027-05-21  Frankfurt      3,072.00      3       32  coach
2027-05-22  Zürich         4,835.00   5.25        8  coach
2027-05-23  Munich         4,134.00   4.25        8  coach
2027-05-24  (no concert)
2027-05-25  Prague         5,301.00   5.25       32  coach
2027-05-26  Leipzig        3,799.00   3.75        8  coach
2027-05-27  Berlin         3,061.00      3        8  coach
2027-05-28  (no concert)
2027-05-29  Hamburg        4,578.00      5       32  coach
2027-05-30  (no concert)
2027-05-31  Copenhagen     5,048.00   5.25       32  coach
Total                     97,930.00

Moving any one of these bookings would make the tour cheaper:
Date        City       Booking       Total    Saving
2027-05-01  Warsaw     Recital   92,758.00  5,172.00
2027-05-02  Warsaw     Gala      92,758.00  5,172.00
2027-05-06  Budapest   Festival  92,758.00  5,172.00
2027-05-14  London     Festival  94,123.00  3,807.00
2027-05-07  Budapest   Opera     95,459.00  2,471.00
2027-05-17  Amsterdam  Opera     97,574.00    356.00
2027-05-06  Prague     Opera     97,645.00    285.00

With every hall free, it would cost 88,951.00.
