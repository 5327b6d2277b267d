Date        City                Cost  Hours  Allowed  By
2027-05-01  Warsaw
2027-05-02  (no concert)
2027-05-03  Prague          8,194.42   9.25       32  coach
2027-05-04  Munich          4,943.32   5.25        8  coach
2027-05-05  Zürich          4,327.03   4.25        8  coach
2027-05-06  Lyon            5,837.19   5.75        8  coach
2027-05-07  (no concert)
2027-05-08  Milan           5,000.53   5.75       32  coach
2027-05-09  Ljubljana       6,682.88   6.75        8  coach
2027-05-10  Vienna          5,127.73   4.75        8  coach
2027-05-11  (no concert)
2027-05-12  (no concert)
2027-05-13  (no concert)
2027-05-14  Budapest        4,251.74   3.75       80  coach
2027-05-15  (no concert)
2027-05-16  Paris          18,782.95  20.25       32  coach
2027-05-17  Berlin         20,070.28   5.25        8  air
2027-05-18  Copenhagen      5,586.53   6.25        8  coach
2027-05-19  Hamburg         5,207.42   5.25        8  coach
2027-05-20  Leipzig         4,960.30    5.5        8  coach
2027-05-21  Frankfurt       4,907.78   5.25        8  coach
2027-05-22  (no concert)
2027-05-23  Luxembourg      3,441.07   3.75       32  coach
2027-05-24  Cologne         3,125.26      3        8  coach
2027-05-25  (no concert)
2027-05-26  Amsterdam       4,119.44   4.25       32  coach
2027-05-27  Brussels        3,706.77    3.5        8  coach
2027-05-28  London          5,631.44      6        8  coach
2027-05-29  (no concert)
2027-05-30  (no concert)
2027-05-31  (no concert)
Total                     123,904.08

Moving any one of these bookings would make the tour cheaper:
Date        City   Booking       Total     Saving
2027-05-05  Paris  Opera     94,236.04  29,668.04
2027-05-06  Paris  Opera     94,236.04  29,668.04
2027-05-30  Paris  Opera     96,804.09  27,099.99
2027-05-26  Paris  Opera     97,379.63  26,524.45
2027-05-27  Paris  Opera     97,379.63  26,524.45
2027-05-28  Paris  Opera     97,379.63  26,524.45
2027-05-03  Paris  Opera     97,447.06  26,457.02
2027-05-04  Paris  Opera     97,447.06  26,457.02
2027-05-29  Paris  Opera     97,665.08  26,239.00
2027-05-01  Paris  Opera     97,886.89  26,017.19
2027-05-02  Paris  Opera     98,103.43  25,800.65
2027-05-31  Paris  Opera     98,110.52  25,793.56
2027-05-22  Paris  Opera     98,263.52  25,640.56
2027-05-23  Paris  Opera     98,263.52  25,640.56
2027-05-24  Paris  Opera     98,263.52  25,640.56
2027-05-25  Paris  Opera     98,263.52  25,640.56
2027-05-08  Paris  Opera     99,015.70  24,888.38
2027-05-09  Paris  Opera     99,015.70  24,888.38
2027-05-10  Paris  Opera     99,015.70  24,888.38
2027-05-07  Paris  Opera     99,565.06  24,339.02
2027-05-21  Paris  Opera    101,609.12  22,294.96
2027-05-20  Paris  Opera    104,100.26  19,803.82
2027-05-11  Paris  Opera    106,135.42  17,768.66
2027-05-19  Paris  Opera    106,437.44  17,466.64
2027-05-12  Paris  Opera    109,957.26  13,946.82
2027-05-13  Paris  Opera    113,350.96  10,553.12
2027-05-18  Paris  Opera    114,066.28   9,837.80
2027-05-15  Paris  Opera    119,668.94   4,235.14

With every hall free, it would cost 93,109.82.
