from,to,cost,hours,by
Vienna,Prague,4200,4.5,coach
Vienna,Munich,5100,5,coach
Vienna,Berlin,8300,9,coach
Vienna,Paris,21000,5.5,air
Prague,Berlin,4400,4.5,coach
Prague,Munich,4750.50,5,coach
Prague,Paris,19500,5,air
Berlin,Munich,6900,7.5,coach
Berlin,Paris,11800,14,coach
Berlin,Paris,18500,5,air
Munich,Paris,9900,12.5,coach
Munich,Paris,14200,6,train
