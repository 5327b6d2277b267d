Date        City              Cost  Hours  Allowed  By
2027-05-01  Stockholm
2027-05-04  Helsinki      5,719.03   7.73       56  coach
2027-05-06  Oslo          8,654.03  15.21       32  coach
2027-05-09  Copenhagen    5,751.80   7.42       56  coach
2027-05-10  Berlin        4,877.57   5.64        8  coach
2027-05-13  Leipzig       3,755.69   2.67       56  coach
2027-05-16  Warsaw        6,440.21   9.58       56  coach
2027-05-17  Kraków        4,152.03   4.02        8  coach
2027-05-19  Prague        5,394.19   6.24       32  coach
2027-05-20  Vienna        4,441.39   4.16        8  coach
2027-05-22  Budapest      3,990.30   3.43       32  coach
2027-05-24  Athens        9,382.40  16.34       32  coach
2027-05-27  Rome          8,052.79  13.72       56  coach
2027-05-28  Zagreb        5,830.56   7.68        8  coach
2027-05-29  Milan         5,824.97   7.61        8  coach
2027-05-31  Munich        4,591.63   5.32       32  coach
2027-06-01  Zürich        4,066.14   3.92        8  coach
2027-06-04  Geneva        4,045.72   3.64       56  coach
2027-06-05  Lyon          3,273.79      2        8  coach
2027-06-06  Barcelona     6,142.74   7.99        8  coach
2027-06-07  Madrid        5,444.23   6.85        8  coach
2027-06-08  Lisbon        5,612.33   6.74        8  coach
2027-06-11  New York     61,000.00     12       56  flight
2027-06-14  Amsterdam    61,000.00     12       56  flight
2027-06-16  Hamburg       5,077.59   6.15       32  coach
2027-06-19  Cologne       4,793.47    5.8       56  coach
2027-06-21  Brussels      4,058.82   3.22       32  coach
2027-06-24  Paris         4,203.07   4.16       56  coach
2027-06-25  London        4,675.55   5.38        8  coach
2027-06-27  Dublin        5,665.06   7.57       32  coach
Total                   265,917.10

Moving any one of these bookings would make the tour cheaper:
Date        City        Booking       Total     Saving
2027-06-27  New York    Opera    214,524.83  51,392.27
2027-05-01  New York    Opera    219,659.14  46,257.96
2027-05-04  Stockholm   Opera    263,328.54   2,588.56
2027-05-19  Oslo        Opera    263,433.24   2,483.86
2027-05-31  Kraków      Opera    263,648.35   2,268.75
2027-06-01  Kraków      Opera    264,046.15   1,870.95
2027-06-08  Copenhagen  Opera    264,228.12   1,688.98
2027-06-19  Oslo        Opera    264,575.54   1,341.56
2027-05-28  Milan       Opera    264,614.94   1,302.16
2027-05-04  Rome        Opera    264,784.69   1,132.41
2027-06-27  Budapest    Opera    264,787.12   1,129.98
2027-06-06  Budapest    Opera    264,895.09   1,022.01
2027-05-22  Athens      Opera    264,996.63     920.47
2027-05-29  Munich      Opera    264,998.45     918.65
2027-05-28  Kraków      Opera    265,113.59     803.51
2027-05-24  Copenhagen  Opera    265,114.87     802.23
2027-06-27  Athens      Opera    265,129.25     787.85
2027-06-04  Barcelona   Opera    265,146.00     771.10
2027-06-04  Budapest    Opera    265,149.53     767.57
2027-06-11  Athens      Opera    265,150.17     766.93
2027-05-06  Paris       Opera    265,154.79     762.31
2027-06-16  Amsterdam   Opera    265,337.69     579.41
2027-06-14  Athens      Opera    265,343.97     573.13
2027-06-05  Budapest    Opera    265,387.63     529.47
2027-05-31  Geneva      Opera    265,472.93     444.17
2027-05-22  Lisbon      Opera    265,504.87     412.23
2027-06-19  Helsinki    Opera    265,532.75     384.35
2027-05-20  London      Opera    265,638.05     279.05
2027-06-25  Warsaw      Opera    265,648.83     268.27
2027-06-01  Helsinki    Opera    265,681.83     235.27
2027-05-24  Hamburg     Opera    265,705.67     211.43
2027-06-01  Geneva      Opera    265,706.61     210.49
2027-05-10  Warsaw      Opera    265,718.22     198.88
2027-06-27  Barcelona   Opera    265,774.77     142.33
2027-06-08  Stockholm   Opera    265,782.36     134.74
2027-05-24  Warsaw      Opera    265,805.86     111.24
2027-06-11  Stockholm   Opera    265,821.46      95.64
2027-05-29  Barcelona   Opera    265,853.78      63.32
2027-06-04  Cologne     Opera    265,907.58       9.52

With every hall free, it would cost 204,220.98.
