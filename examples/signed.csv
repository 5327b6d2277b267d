city,2027-05-01,2027-05-02,2027-05-03,2027-05-04,2027-05-05,2027-05-06,2027-05-07
Vienna,free,Opera,Opera,free,Gala,Gala,Gala
Prague,Recital,free,free,Recital,Recital,ours,free
Berlin,Ballet,free,free,Ballet,Ballet,free,Ballet
Munich,free,Gala,free,free,free,Ballet,free
Paris,Recital,Recital,Recital,Recital,free,free,free
