from,to,cost,hours,by
London,Paris,5639.00,6,coach
Paris,Madrid,14763.00,17,coach
Madrid,Barcelona,6982.00,8,coach
Barcelona,Lyon,8012.00,9,coach
Lyon,Geneva,2562.00,2,coach
Geneva,Zürich,4061.00,4,coach
Zürich,Turin,4605.00,5,coach
Turin,Milan,2736.00,2,coach
Milan,Rome,7266.00,8,coach
Rome,Ljubljana,7551.00,8,coach
Ljubljana,Zagreb,2688.00,2,coach
Zagreb,Budapest,4958.00,5,coach
Budapest,Vienna,3866.00,4,coach
Vienna,Kraków,5507.00,6,coach
Kraków,Warsaw,4405.00,4,coach
Warsaw,Stockholm,11808.00,14,coach
Stockholm,Oslo,8182.00,9,coach
Oslo,Copenhagen,7497.00,8,coach
Copenhagen,Hamburg,5108.00,5,coach
Hamburg,Berlin,4796.00,5,coach
Berlin,Leipzig,3175.00,3,coach
Leipzig,Prague,3769.00,4,coach
Prague,Munich,5123.00,5,coach
Munich,Stuttgart,3692.00,4,coach
Stuttgart,Frankfurt,3135.00,3,coach
Frankfurt,Luxembourg,3771.00,4,coach
Luxembourg,Cologne,3261.00,3,coach
Cologne,Amsterdam,4142.00,4,coach
Amsterdam,Brussels,3557.00,3,coach
Brussels,London,5588.00,6,coach
Paris,Lyon,6220.00,7,coach
Vienna,Prague,4535.00,5,coach
Warsaw,Berlin,8425.00,9,coach
Hamburg,Amsterdam,6340.00,7,coach
Zürich,Stuttgart,3327.00,3,coach
Geneva,Turin,3397.00,3,coach
Paris,Luxembourg,4854.00,5,coach
Brussels,Cologne,3672.00,4,coach
