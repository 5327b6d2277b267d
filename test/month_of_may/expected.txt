Date        City               Cost  Hours  Allowed  By
2027-05-01  Warsaw
2027-05-02  (no concert)
2027-05-03  Budapest       7,782.96   9.25       32  coach
2027-05-04  Vienna         4,251.74   3.75        8  coach
2027-05-05  Ljubljana      5,127.73   4.75        8  coach
2027-05-06  (no concert)
2027-05-07  (no concert)
2027-05-08  (no concert)
2027-05-09  Munich         4,868.66    5.5       80  coach
2027-05-10  (no concert)
2027-05-11  Zürich         4,327.03   4.25       32  coach
2027-05-12  Milan          4,130.27      4        8  coach
2027-05-13  Lyon           5,000.53   5.75        8  coach
2027-05-14  (no concert)
2027-05-15  Paris          5,966.45   6.75       32  coach
2027-05-16  London         6,190.08      6        8  coach
2027-05-17  Amsterdam      6,400.35    6.5        8  coach
2027-05-18  (no concert)
2027-05-19  Brussels       3,706.77    3.5       32  coach
2027-05-20  (no concert)
2027-05-21  Luxembourg     3,777.71    3.5       32  coach
2027-05-22  Cologne        3,125.26      3        8  coach
2027-05-23  (no concert)
2027-05-24  Frankfurt      3,434.38      3       32  coach
2027-05-25  Prague         6,156.05   7.25        8  coach
2027-05-26  Leipzig        3,449.11   3.75        8  coach
2027-05-27  (no concert)
2027-05-28  Berlin         3,412.54      3       32  coach
2027-05-29  Hamburg        4,619.70      5        8  coach
2027-05-30  (no concert)
2027-05-31  Copenhagen     5,207.42   5.25       32  coach
Total                     90,934.74

Moving any one of these bookings would make the tour cheaper:
Date        City    Booking      Total  Saving
2027-05-07  Munich  Opera    90,514.25  420.49

With every hall free, it would cost 90,514.25.
