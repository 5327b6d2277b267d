city,2027-05-01,2027-05-02,2027-05-04,2027-05-05,2027-05-08
Vienna,free,Philharmonic,Opera gala,free,Festival
Prague,Spring festival,free,free,free,free
Berlin,free,free,Recording,Recording,free
Munich,free,Trade fair,free,free,Ballet
Paris,Recital,free,free,free,free
