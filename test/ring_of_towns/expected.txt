Date        City           Cost  Hours  Allowed  By
2027-05-01  Town 6
2027-05-02  Town 5     5,300.00      5       24  coach
2027-05-03  Town 4     3,800.00      5       24  coach
2027-05-04  Town 3     6,400.00      5       24  coach
2027-05-05  Town 2     6,700.00      5       24  coach
2027-05-06  Town 1     4,500.00      5       24  coach
2027-05-07  Town 32    7,000.00      5       24  coach
2027-05-08  Town 31    4,400.00      5       24  coach
2027-05-09  Town 30    3,900.00      5       24  coach
2027-05-10  Town 29    8,500.00      5       24  coach
2027-05-11  Town 28    7,000.00      5       24  coach
2027-05-12  Town 27    5,500.00      5       24  coach
2027-05-13  Town 26    6,000.00      5       24  coach
2027-05-14  Town 25    6,500.00      5       24  coach
2027-05-15  Town 24    8,300.00      5       24  coach
2027-05-16  Town 23    6,400.00      5       24  coach
2027-05-17  Town 22    6,000.00      5       24  coach
2027-05-18  Town 21    7,500.00      5       24  coach
2027-05-19  Town 20    4,200.00      5       24  coach
2027-05-20  Town 19    4,400.00      5       24  coach
2027-05-21  Town 18    6,500.00      5       24  coach
2027-05-22  Town 17    4,600.00      5       24  coach
2027-05-23  Town 16    6,000.00      5       24  coach
2027-05-24  Town 15    8,300.00      5       24  coach
2027-05-25  Town 14    8,800.00      5       24  coach
2027-05-26  Town 13    3,000.00      5       24  coach
2027-05-27  Town 12    6,800.00      5       24  coach
2027-05-28  Town 11    3,400.00      5       24  coach
2027-05-29  Town 10    6,700.00      5       24  coach
2027-05-30  Town 9     7,000.00      5       24  coach
2027-05-31  Town 8     6,000.00      5       24  coach
2027-06-01  Town 7     6,800.00      5       24  coach
Total                186,200.00

No booking constrains the tour: it would cost the same with every hall free.
