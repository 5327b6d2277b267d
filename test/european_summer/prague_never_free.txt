The tour is impossible.

Moving any one of these bookings would make the tour possible:
Date        City    Booking       Total
2027-05-17  Prague  Opera    158,311.76
2027-05-19  Prague  Opera    158,471.91
2027-06-01  Prague  Opera    158,616.25
2027-06-06  Prague  Opera    158,741.00
2027-06-04  Prague  Opera    159,119.34
2027-05-13  Prague  Opera    159,121.28
2027-05-31  Prague  Opera    159,137.00
2027-06-27  Prague  Opera    159,200.50
2027-05-20  Prague  Opera    159,203.32
2027-06-05  Prague  Opera    159,634.81
2027-05-29  Prague  Opera    159,728.65
2027-06-07  Prague  Opera    159,751.78
2027-05-16  Prague  Opera    160,040.37
2027-05-28  Prague  Opera    160,100.17
2027-06-08  Prague  Opera    160,180.27
2027-05-09  Prague  Opera    160,419.01
2027-05-22  Prague  Opera    160,452.00
2027-05-10  Prague  Opera    160,914.38
2027-06-11  Prague  Opera    161,210.80
2027-06-24  Prague  Opera    161,302.33
2027-05-27  Prague  Opera    161,493.86
2027-06-14  Prague  Opera    161,552.40
2027-06-21  Prague  Opera    161,655.95
2027-05-24  Prague  Opera    161,876.23
2027-06-19  Prague  Opera    161,966.69
2027-05-01  Prague  Opera    162,085.37
2027-06-25  Prague  Opera    162,240.43
2027-06-16  Prague  Opera    162,287.28
2027-05-06  Prague  Opera    162,390.81
2027-05-04  Prague  Opera    162,525.84

With every hall free, it would cost 146,868.52.
