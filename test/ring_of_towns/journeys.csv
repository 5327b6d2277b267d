from,to,cost,hours,by
Town 1,Town 2,4500.00,5,coach
Town 2,Town 3,6700.00,5,coach
Town 3,Town 4,6400.00,5,coach
Town 4,Town 5,3800.00,5,coach
Town 5,Town 6,5300.00,5,coach
Town 6,Town 7,8800.00,5,coach
Town 7,Town 8,6800.00,5,coach
Town 8,Town 9,6000.00,5,coach
Town 9,Town 10,7000.00,5,coach
Town 10,Town 11,6700.00,5,coach
Town 11,Town 12,3400.00,5,coach
Town 12,Town 13,6800.00,5,coach
Town 13,Town 14,3000.00,5,coach
Town 14,Town 15,8800.00,5,coach
Town 15,Town 16,8300.00,5,coach
Town 16,Town 17,6000.00,5,coach
Town 17,Town 18,4600.00,5,coach
Town 18,Town 19,6500.00,5,coach
Town 19,Town 20,4400.00,5,coach
Town 20,Town 21,4200.00,5,coach
Town 21,Town 22,7500.00,5,coach
Town 22,Town 23,6000.00,5,coach
Town 23,Town 24,6400.00,5,coach
Town 24,Town 25,8300.00,5,coach
Town 25,Town 26,6500.00,5,coach
Town 26,Town 27,6000.00,5,coach
Town 27,Town 28,5500.00,5,coach
Town 28,Town 29,7000.00,5,coach
Town 29,Town 30,8500.00,5,coach
Town 30,Town 31,3900.00,5,coach
Town 31,Town 32,4400.00,5,coach
Town 32,Town 1,7000.00,5,coach
Town 1,Town 17,999999.00,999,ship
