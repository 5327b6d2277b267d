The tour is impossible.

Moving any one of these bookings would make the tour possible:
Date        City    Booking       Total
2027-05-04  Vienna  Opera     91,916.05
2027-05-05  Vienna  Opera     91,916.05
2027-05-06  Vienna  Opera     91,916.05
2027-05-07  Vienna  Opera     91,916.05
2027-05-08  Vienna  Opera     91,916.05
2027-05-21  Vienna  Opera     92,630.19
2027-05-22  Vienna  Opera     92,630.19
2027-05-23  Vienna  Opera     92,630.19
2027-05-26  Vienna  Opera     92,705.38
2027-05-24  Vienna  Opera     93,514.53
2027-05-25  Vienna  Opera     93,514.53
2027-05-03  Vienna  Opera     93,604.24
2027-05-27  Vienna  Opera     93,683.16
2027-05-02  Vienna  Opera     94,084.61
2027-05-01  Vienna  Opera     94,739.70
2027-05-20  Vienna  Opera     94,960.59
2027-05-18  Vienna  Opera     95,167.15
2027-05-19  Vienna  Opera     95,167.15
2027-05-09  Vienna  Opera     95,227.81
2027-05-17  Vienna  Opera     95,353.82
2027-05-28  Vienna  Opera     95,700.60
2027-05-29  Vienna  Opera     95,700.60
2027-05-30  Vienna  Opera     96,070.75
2027-05-31  Vienna  Opera     96,070.75
2027-05-16  Vienna  Opera     97,684.22
2027-05-10  Vienna  Opera     98,702.26
2027-05-15  Vienna  Opera    103,757.17
2027-05-11  Vienna  Opera    103,931.07
2027-05-14  Vienna  Opera    108,468.27
2027-05-12  Vienna  Opera    108,824.41

With every hall free, it would cost 90,514.25.
