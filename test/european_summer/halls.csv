city,2027-05-01,2027-05-04,2027-05-06,2027-05-09,2027-05-10,2027-05-13,2027-05-16,2027-05-17,2027-05-19,2027-05-20,2027-05-22,2027-05-24,2027-05-27,2027-05-28,2027-05-29,2027-05-31,2027-06-01,2027-06-04,2027-06-05,2027-06-06,2027-06-07,2027-06-08,2027-06-11,2027-06-14,2027-06-16,2027-06-19,2027-06-21,2027-06-24,2027-06-25,2027-06-27
London,Opera,free,free,free,free,free,free,free,Opera,Opera,Opera,Opera,Opera,free,Opera,free,free,Opera,free,free,Opera,Opera,free,free,Opera,Opera,free,free,free,Opera
Paris,free,free,Opera,free,free,Opera,Opera,free,free,free,free,free,free,free,Opera,Opera,Opera,Opera,free,free,Opera,Opera,free,Opera,free,Opera,free,free,free,free
Berlin,free,free,free,free,free,Opera,Opera,free,free,free,free,free,free,free,free,free,free,Opera,free,free,free,free,free,free,Opera,Opera,free,Opera,free,free
Vienna,Opera,free,Opera,free,free,free,Opera,Opera,free,free,free,free,free,Opera,free,free,free,Opera,free,free,Opera,Opera,Opera,free,free,free,free,Opera,free,free
Prague,Opera,Opera,free,free,free,free,free,free,free,free,free,Opera,free,Opera,free,Opera,free,free,free,Opera,free,free,free,free,free,Opera,free,free,free,free
Munich,free,Opera,free,Opera,free,Opera,Opera,free,Opera,Opera,free,free,free,free,Opera,free,Opera,free,Opera,free,Opera,free,free,free,free,free,free,free,free,free
Zürich,Opera,free,Opera,Opera,Opera,Opera,Opera,Opera,Opera,Opera,Opera,free,free,free,free,free,free,Opera,free,Opera,Opera,free,Opera,free,Opera,free,free,free,free,Opera
Milan,Opera,free,free,free,free,free,free,Opera,free,free,Opera,Opera,Opera,Opera,free,free,free,free,Opera,free,free,free,Opera,free,free,Opera,Opera,Opera,free,free
Rome,Opera,Opera,Opera,Opera,Opera,free,free,free,free,free,free,free,free,Opera,Opera,free,free,free,free,Opera,free,free,Opera,free,free,free,Opera,free,free,free
Madrid,free,free,free,free,free,free,Opera,free,free,free,free,free,free,free,Opera,free,free,free,Opera,free,free,free,free,Opera,free,free,free,free,free,Opera
Barcelona,Opera,Opera,free,Opera,Opera,free,free,free,free,free,free,Opera,free,free,Opera,free,Opera,Opera,Opera,free,Opera,Opera,free,Opera,free,free,free,free,Opera,Opera
Lisbon,free,free,Opera,Opera,free,free,Opera,Opera,free,free,Opera,free,free,free,free,free,free,Opera,Opera,free,Opera,free,Opera,free,free,Opera,free,free,free,Opera
Amsterdam,free,Opera,free,free,free,free,free,free,free,Opera,free,Opera,Opera,Opera,Opera,free,free,Opera,free,Opera,free,free,free,free,Opera,Opera,Opera,free,free,free
Brussels,free,Opera,free,free,free,Opera,free,free,free,free,free,free,free,free,Opera,free,free,free,Opera,free,free,Opera,Opera,Opera,free,free,free,free,Opera,free
Hamburg,free,Opera,Opera,free,free,free,free,Opera,free,free,free,Opera,free,Opera,Opera,free,free,Opera,free,free,Opera,free,free,free,free,free,free,free,free,free
Copenhagen,free,Opera,free,free,free,free,free,Opera,free,free,Opera,Opera,Opera,free,Opera,Opera,Opera,free,free,free,free,Opera,free,free,free,Opera,free,Opera,free,Opera
Stockholm,free,Opera,Opera,free,Opera,free,free,free,Opera,free,free,free,free,free,free,free,Opera,free,Opera,free,free,Opera,Opera,free,free,free,free,free,Opera,free
Oslo,free,free,free,free,free,Opera,free,free,Opera,Opera,Opera,free,Opera,Opera,free,free,free,Opera,free,Opera,free,free,free,Opera,free,Opera,free,free,free,Opera
Warsaw,free,free,free,Opera,Opera,free,free,free,Opera,free,free,Opera,free,free,free,free,free,free,free,free,Opera,free,free,Opera,free,free,Opera,free,Opera,free
Budapest,free,Opera,free,free,free,Opera,Opera,Opera,free,free,free,Opera,Opera,Opera,free,free,free,Opera,Opera,Opera,Opera,Opera,free,free,free,Opera,free,Opera,Opera,Opera
Helsinki,free,free,Opera,free,free,free,free,Opera,free,free,Opera,free,free,free,Opera,free,Opera,free,Opera,free,free,free,free,free,free,Opera,free,free,free,free
Dublin,free,free,free,free,free,free,Opera,Opera,free,free,free,Opera,free,free,free,free,free,free,free,free,free,free,free,Opera,free,free,free,free,free,free
Lyon,free,free,free,free,free,Opera,Opera,Opera,Opera,free,Opera,free,free,free,free,free,free,Opera,free,Opera,Opera,free,free,free,free,free,Opera,free,Opera,free
Cologne,Opera,free,free,free,free,free,Opera,Opera,free,free,Opera,free,free,free,free,free,free,Opera,free,free,free,Opera,free,free,Opera,free,free,free,free,free
Zagreb,free,free,free,Opera,free,free,free,free,free,Opera,free,free,Opera,free,Opera,free,free,free,free,free,free,free,Opera,Opera,free,free,Opera,free,free,free
Athens,free,Opera,Opera,free,Opera,Opera,free,free,free,Opera,Opera,free,free,free,free,free,Opera,Opera,free,free,free,Opera,Opera,Opera,free,free,free,Opera,free,Opera
Leipzig,free,free,free,free,free,free,free,free,Opera,Opera,free,free,free,free,free,free,free,Opera,free,free,free,Opera,free,Opera,Opera,free,free,free,Opera,free
Geneva,free,free,Opera,free,Opera,free,free,Opera,free,free,free,free,free,Opera,free,Opera,Opera,free,Opera,free,Opera,free,free,free,free,free,free,Opera,Opera,free
Kraków,free,free,free,free,Opera,Opera,Opera,free,Opera,Opera,free,Opera,Opera,Opera,Opera,Opera,Opera,free,free,Opera,free,Opera,free,free,free,Opera,free,free,free,free
Ljubljana,Opera,Opera,free,free,Opera,free,Opera,Opera,free,free,Opera,free,free,free,free,free,free,free,free,free,free,free,free,free,free,free,free,Opera,Opera,Opera
