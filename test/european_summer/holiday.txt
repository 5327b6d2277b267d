The tour is impossible.

Moving any one of these bookings would make the tour possible:
Date        City        Booking       Total
2027-05-24  Athens      Holiday  158,311.76
2027-05-24  Lisbon      Holiday  159,494.42
2027-05-24  Kraków      Holiday  159,558.03
2027-05-24  Lyon        Holiday  159,762.17
2027-05-24  Geneva      Holiday  160,883.20
2027-05-24  Warsaw      Holiday  160,980.13
2027-05-24  Budapest    Holiday  161,090.92
2027-05-24  Milan       Holiday  161,292.66
2027-05-24  Hamburg     Holiday  161,366.11
2027-05-24  Zürich      Holiday  161,396.47
2027-05-24  Leipzig     Holiday  161,438.60
2027-05-24  Berlin      Holiday  161,551.82
2027-05-24  Oslo        Holiday  161,568.35
2027-05-24  Cologne     Holiday  161,682.24
2027-05-24  Prague      Holiday  161,876.23
2027-05-24  Rome        Holiday  161,913.61
2027-05-24  London      Holiday  161,934.90
2027-05-24  Brussels    Holiday  161,982.84
2027-05-24  Amsterdam   Holiday  162,049.38
2027-05-24  Paris       Holiday  162,268.03
2027-05-24  Copenhagen  Holiday  162,367.39
2027-05-24  Vienna      Holiday  162,445.02
2027-05-24  Munich      Holiday  162,454.25
2027-05-24  Helsinki    Holiday  162,947.46
2027-05-24  Zagreb      Holiday  163,337.20
2027-05-24  Ljubljana   Holiday  163,502.75
2027-05-24  Barcelona   Holiday  164,801.83
2027-05-24  Dublin      Holiday  165,548.59
2027-05-24  Madrid      Holiday  165,568.25
2027-05-24  Stockholm   Holiday  166,271.32

With every hall free, it would cost 146,868.52.
