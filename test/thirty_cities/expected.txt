Date        City              Cost  Hours  Allowed  By
2027-05-01  Munich
2027-05-03  Prague        5,123.00      5       34  coach
2027-05-05  Leipzig       3,769.00      4       34  coach
2027-05-07  Berlin        3,175.00      3       34  coach
2027-05-09  Hamburg       4,796.00      5       34  coach
2027-05-11  Copenhagen    5,108.00      5       34  coach
2027-05-13  Oslo          7,497.00      8       34  coach
2027-05-15  Stockholm     8,182.00      9       34  coach
2027-05-17  Warsaw       11,808.00     14       34  coach
2027-05-19  Kraków        4,405.00      4       34  coach
2027-05-21  Vienna        5,507.00      6       34  coach
2027-05-23  Budapest      3,866.00      4       34  coach
2027-05-25  Zagreb        4,958.00      5       34  coach
2027-05-27  Ljubljana     2,688.00      2       34  coach
2027-05-29  Rome          7,551.00      8       34  coach
2027-05-31  Milan         7,266.00      8       34  coach
2027-06-02  Turin         2,736.00      2       34  coach
2027-06-04  Geneva        3,397.00      3       34  coach
2027-06-06  Zürich        4,061.00      4       34  coach
2027-06-08  Stuttgart     3,327.00      3       34  coach
2027-06-10  Frankfurt     3,135.00      3       34  coach
2027-06-12  Luxembourg    3,771.00      4       34  coach
2027-06-14  Cologne       3,261.00      3       34  coach
2027-06-16  Amsterdam     4,142.00      4       34  coach
2027-06-18  Brussels      3,557.00      3       34  coach
2027-06-20  London        5,588.00      6       34  coach
2027-06-22  Paris         5,639.00      6       34  coach
2027-06-24  Lyon          6,220.00      7       34  coach
2027-06-26  Barcelona     8,012.00      9       34  coach
2027-06-28  Madrid        6,982.00      8       34  coach
Total                   149,527.00

Moving any one of these bookings would make the tour cheaper:
Date        City    Booking       Total    Saving
2027-05-23  Vienna  Opera    147,311.00  2,216.00
2027-06-10  Zagreb  Gala     147,311.00  2,216.00

With every hall free, it would cost 147,311.00.
