city,2027-05-01,2027-05-02,2027-05-03,2027-05-04,2027-05-05,2027-05-06,2027-05-07,2027-05-08,2027-05-09,2027-05-10,2027-05-11,2027-05-12,2027-05-13,2027-05-14,2027-05-15,2027-05-16,2027-05-17,2027-05-18,2027-05-19,2027-05-20,2027-05-21,2027-05-22,2027-05-23,2027-05-24,2027-05-25,2027-05-26,2027-05-27,2027-05-28,2027-05-29,2027-05-30,2027-05-31
Vienna,free,free,Gala,free,free,free,free,Recital,free,free,free,Gala,free,Recital,free,Opera,free,free,free,free,free,free,Recital,free,free,free,free,free,Recital,free,Opera
Prague,Recital,Gala,Opera,Recital,free,Opera,free,free,Opera,Recital,Gala,free,Recital,free,free,free,Gala,free,free,Gala,Opera,free,Gala,Opera,free,Gala,Opera,free,free,free,Recital
Berlin,free,free,free,free,free,free,free,free,free,free,free,free,free,free,free,free,free,free,free,free,free,free,free,free,free,free,ours,free,free,free,free
Munich,free,free,free,free,free,free,free,free,free,free,free,free,free,free,free,free,free,free,free,free,free,free,ours,free,free,free,free,free,free,free,free
Paris,free,free,free,free,free,free,free,free,free,free,free,free,ours,free,free,free,free,free,free,free,free,free,free,free,free,free,free,free,free,free,free
Amsterdam,free,Opera,Recital,Gala,free,free,free,free,Recital,Gala,free,Recital,free,free,free,free,Opera,Recital,free,Opera,Recital,free,free,free,free,Opera,free,free,free,free,free
Brussels,free,free,free,free,free,free,free,free,Gala,free,free,Gala,free,free,free,free,free,free,free,free,free,Opera,free,free,free,free,free,Opera,Recital,free,Opera
Cologne,free,free,free,free,free,free,free,free,free,free,free,free,free,free,free,free,free,free,ours,free,free,free,free,free,free,free,free,free,free,free,free
Hamburg,free,free,free,free,free,free,free,free,free,free,free,free,free,free,free,free,free,free,free,free,free,free,free,free,free,free,free,free,ours,free,free
Leipzig,free,free,free,free,free,Gala,Opera,Recital,free,free,free,free,free,free,free,free,free,Gala,Opera,Recital,free,Opera,free,free,free,free,free,free,free,Gala,free
Zürich,free,free,free,free,free,free,free,free,free,free,free,free,free,free,Opera,Recital,free,free,free,free,free,free,free,free,free,Gala,Opera,Recital,Gala,Opera,free
Milan,free,free,Recital,free,free,free,Gala,Opera,free,free,free,Recital,Gala,free,free,Gala,free,Recital,free,Opera,free,Gala,free,free,Gala,free,Recital,free,Opera,free,Gala
Budapest,Opera,free,Gala,free,Recital,Festival,Opera,free,Gala,Opera,Recital,free,free,free,Gala,free,Recital,Gala,free,free,Gala,free,free,Gala,free,free,Gala,free,free,free,free
Warsaw,Recital,Gala,Festival,free,Gala,Opera,Recital,Gala,free,free,free,Opera,free,Gala,Opera,free,free,free,free,Gala,Opera,free,Gala,free,Recital,Gala,Opera,free,Gala,Opera,free
London,Gala,free,free,free,free,free,Gala,Opera,free,free,Opera,Recital,free,Festival,free,Gala,Opera,Recital,Gala,free,free,free,Opera,free,free,Opera,free,free,Opera,free,free
Lyon,free,free,Gala,free,free,free,free,free,free,Opera,free,Gala,Opera,free,Gala,free,free,free,free,free,free,Opera,Recital,Gala,free,free,free,free,free,Gala,free
Luxembourg,free,free,free,free,free,Opera,free,free,Opera,free,free,free,Recital,free,free,Recital,Gala,free,Recital,Gala,free,free,free,free,free,free,free,free,Gala,Opera,Recital
Copenhagen,free,free,Recital,free,free,free,free,free,free,Gala,Opera,free,free,free,free,Gala,free,free,free,Opera,Recital,Gala,free,Recital,free,free,free,free,free,Recital,free
Ljubljana,free,free,free,free,free,free,free,free,ours,free,free,free,free,free,free,free,free,free,free,free,free,free,free,free,free,free,free,free,free,free,free
Frankfurt,free,free,free,free,free,free,free,free,free,free,Gala,Opera,Recital,Gala,free,free,free,Opera,free,free,free,free,free,free,Recital,free,free,free,free,free,Recital
