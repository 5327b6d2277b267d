from,to,cost,hours,by
Vienna,Prague,4202.00,4.75,coach
Vienna,Prague,8132.00,3.5,train
Vienna,Prague,16628.00,4.25,air
Vienna,Berlin,7633.00,9,coach
Vienna,Berlin,11891.00,6,train
Vienna,Berlin,17497.00,4.75,air
Vienna,Munich,5932.00,6.25,coach
Vienna,Munich,9635.00,4.25,train
Vienna,Munich,15117.00,4.5,air
Vienna,Paris,13154.00,17,coach
Vienna,Paris,21235.00,10.75,train
Vienna,Paris,20889.00,5.5,air
Vienna,Amsterdam,14401.00,16,coach
Vienna,Amsterdam,16985.00,10.25,train
Vienna,Amsterdam,20495.00,5.25,air
Vienna,Brussels,13774.00,15.5,coach
Vienna,Brussels,17266.00,9.75,train
Vienna,Brussels,22277.00,5.25,air
Vienna,Cologne,11812.00,12.5,coach
Vienna,Cologne,14027.00,8.25,train
Vienna,Cologne,17415.00,5,air
Vienna,Hamburg,11171.00,12.75,coach
Vienna,Hamburg,17034.00,8.25,train
Vienna,Hamburg,18860.00,5,air
Vienna,Leipzig,6666.00,7.75,coach
Vienna,Leipzig,10553.00,5.25,train
Vienna,Leipzig,15542.00,4.75,air
Vienna,Zürich,8296.00,10,coach
Vienna,Zürich,12676.00,6.5,train
Vienna,Zürich,18069.00,4.75,air
Vienna,Milan,8581.00,10.25,coach
Vienna,Milan,12471.00,6.75,train
Vienna,Milan,17209.00,4.75,air
Vienna,Budapest,3834.00,3.75,coach
Vienna,Budapest,6496.00,3,train
Vienna,Budapest,13958.00,4.25,air
Vienna,Warsaw,9006.00,9.5,coach
Vienna,Warsaw,12547.00,6.25,train
Vienna,Warsaw,18406.00,4.75,air
Vienna,London,16463.00,20.75,coach
Vienna,London,25972.00,13,train
Vienna,London,24455.00,5.75,air
Vienna,Lyon,11774.00,14.75,coach
Vienna,Lyon,17111.00,9.5,train
Vienna,Lyon,21109.00,5.25,air
Vienna,Luxembourg,11653.00,13,coach
Vienna,Luxembourg,17162.00,8.25,train
Vienna,Luxembourg,19072.00,5,air
Vienna,Copenhagen,13439.00,14.75,coach
Vienna,Copenhagen,18137.00,9.25,train
Vienna,Copenhagen,19350.00,5.25,air
Vienna,Ljubljana,4808.00,4.75,coach
Vienna,Ljubljana,8439.00,3.5,train
Vienna,Ljubljana,16999.00,4.5,air
Vienna,Frankfurt,9014.00,10.25,coach
Vienna,Frankfurt,13339.00,6.75,train
Vienna,Frankfurt,16507.00,4.75,air
Prague,Berlin,4477.00,5,coach
Prague,Berlin,7996.00,3.75,train
Prague,Berlin,16580.00,4.5,air
Prague,Munich,5301.00,5.25,coach
Prague,Munich,8119.00,3.75,train
Prague,Munich,15915.00,4.5,air
Prague,Paris,12740.00,14.75,coach
Prague,Paris,18661.00,9.5,train
Prague,Paris,20287.00,5.25,air
Prague,Amsterdam,10576.00,12.5,coach
Prague,Amsterdam,15292.00,8,train
Prague,Amsterdam,17369.00,5,air
Prague,Brussels,9762.00,12.25,coach
Prague,Brussels,15866.00,8,train
Prague,Brussels,20988.00,5,air
Prague,Cologne,8471.00,9.25,coach
Prague,Cologne,11998.00,6.25,train
Prague,Cologne,16656.00,4.75,air
Prague,Hamburg,7756.00,8.75,coach
Prague,Hamburg,12680.00,5.75,train
Prague,Hamburg,18476.00,4.75,air
Prague,Leipzig,3799.00,3.75,coach
Prague,Leipzig,7142.00,3,train
Prague,Leipzig,14559.00,4.25,air
Prague,Zürich,8043.00,9,coach
Prague,Zürich,12971.00,6,train
Prague,Zürich,17947.00,4.75,air
Prague,Milan,9393.00,10.75,coach
Prague,Milan,13048.00,7,train
Prague,Milan,18630.00,5,air
Prague,Budapest,7592.00,7.75,coach
Prague,Budapest,9538.00,5.25,train
Prague,Budapest,18069.00,4.75,air
Prague,Warsaw,8680.00,9.25,coach
Prague,Warsaw,12995.00,6,train
Prague,Warsaw,18600.00,4.75,air
Prague,London,16042.00,17.75,coach
Prague,London,20694.00,11.25,train
Prague,London,21752.00,5.5,air
Prague,Lyon,12042.00,14.25,coach
Prague,Lyon,15551.00,9,train
Prague,Lyon,21410.00,5.25,air
Prague,Luxembourg,9237.00,10.25,coach
Prague,Luxembourg,12440.00,6.75,train
Prague,Luxembourg,18276.00,4.75,air
Prague,Copenhagen,9430.00,10.75,coach
Prague,Copenhagen,13273.00,7,train
Prague,Copenhagen,17879.00,5,air
Prague,Ljubljana,7026.00,7.75,coach
Prague,Ljubljana,10866.00,5.25,train
Prague,Ljubljana,17493.00,4.75,air
Prague,Frankfurt,6553.00,7.25,coach
Prague,Frankfurt,9198.00,5,train
Prague,Frankfurt,15998.00,4.5,air
Berlin,Munich,7394.00,8.75,coach
Berlin,Munich,12384.00,5.75,train
Berlin,Munich,18147.00,4.75,air
Berlin,Paris,11788.00,15,coach
Berlin,Paris,16125.00,9.5,train
Berlin,Paris,18309.00,5.25,air
Berlin,Amsterdam,9741.00,10.5,coach
Berlin,Amsterdam,12756.00,7,train
Berlin,Amsterdam,16911.00,5,air
Berlin,Brussels,10338.00,11.5,coach
Berlin,Brussels,13987.00,7.5,train
Berlin,Brussels,17167.00,5,air
Berlin,Cologne,7173.00,8.5,coach
Berlin,Cologne,11560.00,5.75,train
Berlin,Cologne,16337.00,4.75,air
Berlin,Hamburg,4578.00,5,coach
Berlin,Hamburg,8261.00,3.75,train
Berlin,Hamburg,15791.00,4.5,air
Berlin,Leipzig,3061.00,3,coach
Berlin,Leipzig,5899.00,2.5,train
Berlin,Leipzig,13628.00,4.25,air
Berlin,Zürich,9680.00,11.25,coach
Berlin,Zürich,13989.00,7.5,train
Berlin,Zürich,17521.00,5,air
Berlin,Milan,11115.00,14,coach
Berlin,Milan,18213.00,9,train
Berlin,Milan,19887.00,5.25,air
Berlin,Budapest,9569.00,11.5,coach
Berlin,Budapest,14835.00,7.5,train
Berlin,Budapest,20018.00,5,air
Berlin,Warsaw,7617.00,9.5,coach
Berlin,Warsaw,11197.00,6.25,train
Berlin,Warsaw,16625.00,4.75,air
Berlin,London,14709.00,16.5,coach
Berlin,London,18051.00,10.5,train
Berlin,London,21799.00,5.5,air
Berlin,Lyon,14345.00,16.25,coach
Berlin,Lyon,19242.00,10.25,train
Berlin,Lyon,19649.00,5.5,air
Berlin,Luxembourg,10177.00,10.5,coach
Berlin,Luxembourg,14263.00,7,train
Berlin,Luxembourg,18418.00,5,air
Berlin,Copenhagen,5554.00,6.25,coach
Berlin,Copenhagen,9534.00,4.5,train
Berlin,Copenhagen,16172.00,4.5,air
Berlin,Ljubljana,10653.00,12,coach
Berlin,Ljubljana,14404.00,7.75,train
Berlin,Ljubljana,19502.00,5,air
Berlin,Frankfurt,6242.00,7.5,coach
Berlin,Frankfurt,10029.00,5.25,train
Berlin,Frankfurt,18635.00,4.5,air
Munich,Paris,10764.00,11.5,coach
Munich,Paris,13013.00,7.5,train
Munich,Paris,19939.00,5,air
Munich,Amsterdam,11016.00,11.5,coach
Munich,Amsterdam,14637.00,7.5,train
Munich,Amsterdam,17549.00,5,air
Munich,Brussels,9732.00,10.25,coach
Munich,Brussels,14429.00,6.75,train
Munich,Brussels,18979.00,4.75,air
Munich,Cologne,7160.00,8,coach
Munich,Cologne,10556.00,5.25,train
Munich,Cologne,16676.00,4.75,air
Munich,Hamburg,8734.00,10.5,coach
Munich,Hamburg,13913.00,7,train
Munich,Hamburg,18104.00,5,air
Munich,Leipzig,5519.00,6.25,coach
Munich,Leipzig,8526.00,4.5,train
Munich,Leipzig,17068.00,4.5,air
Munich,Zürich,4134.00,4.25,coach
Munich,Zürich,7327.00,3.25,train
Munich,Zürich,15127.00,4.25,air
Munich,Milan,6004.00,6,coach
Munich,Milan,9613.00,4.25,train
Munich,Milan,14786.00,4.5,air
Munich,Budapest,7780.00,9.25,coach
Munich,Budapest,11788.00,6.25,train
Munich,Budapest,19544.00,4.75,air
Munich,Warsaw,12577.00,13.75,coach
Munich,Warsaw,16137.00,8.75,train
Munich,Warsaw,18629.00,5.25,air
Munich,London,13804.00,15.5,coach
Munich,London,19685.00,10,train
Munich,London,22311.00,5.25,air
Munich,Lyon,8192.00,9.5,coach
Munich,Lyon,13381.00,6.25,train
Munich,Lyon,18577.00,4.75,air
Munich,Luxembourg,6829.00,7.5,coach
Munich,Luxembourg,11469.00,5.25,train
Munich,Luxembourg,16138.00,4.5,air
Munich,Copenhagen,12758.00,14.25,coach
Munich,Copenhagen,15631.00,9,train
Munich,Copenhagen,18610.00,5.25,air
Munich,Ljubljana,5614.00,5.5,coach
Munich,Ljubljana,7925.00,4,train
Munich,Ljubljana,16984.00,4.5,air
Munich,Frankfurt,5291.00,5.5,coach
Munich,Frankfurt,8981.00,4,train
Munich,Frankfurt,15721.00,4.5,air
Paris,Amsterdam,7170.00,7.5,coach
Paris,Amsterdam,11048.00,5,train
Paris,Amsterdam,16463.00,4.5,air
Paris,Brussels,4639.00,4.75,coach
Paris,Brussels,8032.00,3.5,train
Paris,Brussels,15410.00,4.25,air
Paris,Cologne,6524.00,7,coach
Paris,Cologne,9391.00,4.75,train
Paris,Cologne,15411.00,4.5,air
Paris,Hamburg,10582.00,12.75,coach
Paris,Hamburg,16910.00,8.25,train
Paris,Hamburg,19580.00,5,air
Paris,Leipzig,12263.00,13,coach
Paris,Leipzig,15798.00,8.5,train
Paris,Leipzig,18573.00,5,air
Paris,Zürich,7803.00,8.25,coach
Paris,Zürich,11834.00,5.5,train
Paris,Zürich,15637.00,4.75,air
Paris,Milan,9623.00,10.5,coach
Paris,Milan,12376.00,7,train
Paris,Milan,16951.00,5,air
Paris,Budapest,18397.00,20.25,coach
Paris,Budapest,20927.00,12.75,train
Paris,Budapest,21377.00,5.75,air
Paris,Warsaw,21384.00,23.25,coach
Paris,Warsaw,25590.00,14.5,train
Paris,Warsaw,22011.00,6,air
Paris,London,5263.00,6,coach
Paris,London,8499.00,4.25,train
Paris,London,17190.00,4.5,air
Paris,Lyon,5725.00,6.75,coach
Paris,Lyon,10473.00,4.75,train
Paris,Lyon,16296.00,4.5,air
Paris,Luxembourg,5310.00,5,coach
Paris,Luxembourg,8651.00,3.75,train
Paris,Luxembourg,15309.00,4.5,air
Paris,Copenhagen,14244.00,17.5,coach
Paris,Copenhagen,20370.00,11,train
Paris,Copenhagen,19708.00,5.5,air
Paris,Ljubljana,13779.00,15.5,coach
Paris,Ljubljana,16780.00,10,train
Paris,Ljubljana,18542.00,5.25,air
Paris,Frankfurt,8140.00,8.25,coach
Paris,Frankfurt,10704.00,5.5,train
Paris,Frankfurt,17686.00,4.75,air
Amsterdam,Brussels,3419.00,3.5,coach
Amsterdam,Brussels,6076.00,2.75,train
Amsterdam,Brussels,13990.00,4.25,air
Amsterdam,Cologne,3960.00,4.25,coach
Amsterdam,Cologne,7809.00,3.25,train
Amsterdam,Cologne,15421.00,4.25,air
Amsterdam,Hamburg,6533.00,7,coach
Amsterdam,Hamburg,10108.00,4.75,train
Amsterdam,Hamburg,18245.00,4.5,air
Amsterdam,Leipzig,8306.00,9.5,coach
Amsterdam,Leipzig,11993.00,6.25,train
Amsterdam,Leipzig,17307.00,4.75,air
Amsterdam,Zürich,8846.00,10.5,coach
Amsterdam,Zürich,14250.00,6.75,train
Amsterdam,Zürich,19738.00,5,air
Amsterdam,Milan,11488.00,13.75,coach
Amsterdam,Milan,16188.00,9,train
Amsterdam,Milan,19969.00,5.25,air
Amsterdam,Budapest,16592.00,19.25,coach
Amsterdam,Budapest,22551.00,12,train
Amsterdam,Budapest,21019.00,5.75,air
Amsterdam,Warsaw,14900.00,19.5,coach
Amsterdam,Warsaw,21164.00,12.25,train
Amsterdam,Warsaw,20327.00,5.75,air
Amsterdam,London,6182.00,6.5,coach
Amsterdam,London,8734.00,4.5,train
Amsterdam,London,15234.00,4.5,air
Amsterdam,Lyon,11014.00,12.25,coach
Amsterdam,Lyon,14585.00,8,train
Amsterdam,Lyon,20246.00,5,air
Amsterdam,Luxembourg,5390.00,5.75,coach
Amsterdam,Luxembourg,9295.00,4,train
Amsterdam,Luxembourg,15135.00,4.5,air
Amsterdam,Copenhagen,9924.00,11.25,coach
Amsterdam,Copenhagen,15074.00,7.5,train
Amsterdam,Copenhagen,17115.00,5,air
Amsterdam,Ljubljana,15334.00,16.5,coach
Amsterdam,Ljubljana,18076.00,10.5,train
Amsterdam,Ljubljana,22086.00,5.5,air
Amsterdam,Frankfurt,6692.00,6.5,coach
Amsterdam,Frankfurt,10144.00,4.5,train
Amsterdam,Frankfurt,16039.00,4.5,air
Brussels,Cologne,3829.00,3.5,coach
Brussels,Cologne,6761.00,2.75,train
Brussels,Cologne,14572.00,4.25,air
Brussels,Hamburg,7189.00,8.75,coach
Brussels,Hamburg,12802.00,6,train
Brussels,Hamburg,18679.00,4.75,air
Brussels,Leipzig,8913.00,10,coach
Brussels,Leipzig,12992.00,6.5,train
Brussels,Leipzig,19378.00,4.75,air
Brussels,Zürich,7392.00,8.25,coach
Brussels,Zürich,10973.00,5.5,train
Brussels,Zürich,16811.00,4.75,air
Brussels,Milan,9612.00,11.5,coach
Brussels,Milan,13080.00,7.5,train
Brussels,Milan,19343.00,5,air
Brussels,Budapest,15586.00,18.75,coach
Brussels,Budapest,21835.00,11.75,train
Brussels,Budapest,19972.00,5.5,air
Brussels,Warsaw,16586.00,20.25,coach
Brussels,Warsaw,21380.00,12.75,train
Brussels,Warsaw,20861.00,5.75,air
Brussels,London,5319.00,6,coach
Brussels,London,9486.00,4.25,train
Brussels,London,16028.00,4.5,air
Brussels,Lyon,8258.00,9.5,coach
Brussels,Lyon,12670.00,6.25,train
Brussels,Lyon,16936.00,4.75,air
Brussels,Luxembourg,3215.00,3.5,coach
Brussels,Luxembourg,6449.00,2.75,train
Brussels,Luxembourg,15277.00,4.25,air
Brussels,Copenhagen,12063.00,13.5,coach
Brussels,Copenhagen,16237.00,8.75,train
Brussels,Copenhagen,20394.00,5.25,air
Brussels,Ljubljana,13540.00,15,coach
Brussels,Ljubljana,17012.00,9.5,train
Brussels,Ljubljana,20302.00,5.25,air
Brussels,Frankfurt,5380.00,5.75,coach
Brussels,Frankfurt,8197.00,4,train
Brussels,Frankfurt,15978.00,4.5,air
Cologne,Hamburg,6579.00,6.5,coach
Cologne,Hamburg,9573.00,4.5,train
Cologne,Hamburg,15523.00,4.5,air
Cologne,Leipzig,6039.00,7,coach
Cologne,Leipzig,9290.00,4.75,train
Cologne,Leipzig,17010.00,4.5,air
Cologne,Zürich,6779.00,7,coach
Cologne,Zürich,9066.00,4.75,train
Cologne,Zürich,17436.00,4.5,air
Cologne,Milan,9669.00,10.5,coach
Cologne,Milan,13020.00,7,train
Cologne,Milan,18399.00,5,air
Cologne,Budapest,12688.00,16,coach
Cologne,Budapest,19624.00,10,train
Cologne,Budapest,18777.00,5.25,air
Cologne,Warsaw,16024.00,17.25,coach
Cologne,Warsaw,21246.00,10.75,train
Cologne,Warsaw,21770.00,5.5,air
Cologne,London,7621.00,9,coach
Cologne,London,12840.00,6,train
Cologne,London,19280.00,4.75,air
Cologne,Lyon,8210.00,10,coach
Cologne,Lyon,13627.00,6.5,train
Cologne,Lyon,19358.00,4.75,air
Cologne,Luxembourg,3365.00,3,coach
Cologne,Luxembourg,6278.00,2.5,train
Cologne,Luxembourg,14943.00,4.25,air
Cologne,Copenhagen,10772.00,11.25,coach
Cologne,Copenhagen,15587.00,7.5,train
Cologne,Copenhagen,18260.00,5,air
Cologne,Ljubljana,11805.00,12.75,coach
Cologne,Ljubljana,15512.00,8.25,train
Cologne,Ljubljana,18050.00,5,air
Cologne,Frankfurt,3072.00,3,coach
Cologne,Frankfurt,5497.00,2.5,train
Cologne,Frankfurt,16300.00,4.25,air
Hamburg,Leipzig,5720.00,5.5,coach
Hamburg,Leipzig,8530.00,4,train
Hamburg,Leipzig,16137.00,4.5,air
Hamburg,Zürich,10988.00,11.75,coach
Hamburg,Zürich,15438.00,7.75,train
Hamburg,Zürich,19144.00,5,air
Hamburg,Milan,12611.00,15,coach
Hamburg,Milan,17142.00,9.5,train
Hamburg,Milan,18715.00,5.25,air
Hamburg,Budapest,14293.00,15.75,coach
Hamburg,Budapest,17174.00,10,train
Hamburg,Budapest,21623.00,5.25,air
Hamburg,Warsaw,11939.00,13.75,coach
Hamburg,Warsaw,18128.00,8.75,train
Hamburg,Warsaw,20755.00,5.25,air
Hamburg,London,12318.00,13,coach
Hamburg,London,14718.00,8.25,train
Hamburg,London,19414.00,5,air
Hamburg,Lyon,13685.00,15.75,coach
Hamburg,Lyon,17922.00,10,train
Hamburg,Lyon,20630.00,5.25,air
Hamburg,Luxembourg,7825.00,9,coach
Hamburg,Luxembourg,12006.00,6,train
Hamburg,Luxembourg,15925.00,4.75,air
Hamburg,Copenhagen,5048.00,5.25,coach
Hamburg,Copenhagen,8225.00,3.75,train
Hamburg,Copenhagen,15475.00,4.5,air
Hamburg,Ljubljana,12576.00,15,coach
Hamburg,Ljubljana,18828.00,9.5,train
Hamburg,Ljubljana,21008.00,5.25,air
Hamburg,Frankfurt,6389.00,7,coach
Hamburg,Frankfurt,10191.00,4.75,train
Hamburg,Frankfurt,16388.00,4.5,air
Leipzig,Zürich,7924.00,8.75,coach
Leipzig,Zürich,12369.00,6,train
Leipzig,Zürich,18121.00,4.75,air
Leipzig,Milan,10403.00,11.5,coach
Leipzig,Milan,14832.00,7.5,train
Leipzig,Milan,18444.00,5,air
Leipzig,Budapest,9770.00,10.75,coach
Leipzig,Budapest,14113.00,7,train
Leipzig,Budapest,20098.00,5,air
Leipzig,Warsaw,9998.00,10.75,coach
Leipzig,Warsaw,14617.00,7,train
Leipzig,Warsaw,19436.00,5,air
Leipzig,London,13890.00,15.25,coach
Leipzig,London,18486.00,9.75,train
Leipzig,London,19775.00,5.25,air
Leipzig,Lyon,11362.00,13.75,coach
Leipzig,Lyon,17393.00,8.75,train
Leipzig,Lyon,21253.00,5.25,air
Leipzig,Luxembourg,7730.00,8.5,coach
Leipzig,Luxembourg,10656.00,5.75,train
Leipzig,Luxembourg,18643.00,4.75,air
Leipzig,Copenhagen,7528.00,8.5,coach
Leipzig,Copenhagen,11243.00,5.75,train
Leipzig,Copenhagen,15836.00,4.75,air
Leipzig,Ljubljana,8982.00,10.25,coach
Leipzig,Ljubljana,13694.00,6.75,train
Leipzig,Ljubljana,17899.00,4.75,air
Leipzig,Frankfurt,4966.00,5.25,coach
Leipzig,Frankfurt,8579.00,3.75,train
Leipzig,Frankfurt,14560.00,4.5,air
Zürich,Milan,4187.00,4,coach
Zürich,Milan,7451.00,3,train
Zürich,Milan,14061.00,4.25,air
Zürich,Budapest,12057.00,12.75,coach
Zürich,Budapest,16151.00,8.25,train
Zürich,Budapest,18655.00,5,air
Zürich,Warsaw,14732.00,17.5,coach
Zürich,Warsaw,21474.00,11,train
Zürich,Warsaw,22617.00,5.5,air
Zürich,London,10580.00,13,coach
Zürich,London,16306.00,8.5,train
Zürich,London,18128.00,5,air
Zürich,Lyon,5913.00,5.75,coach
Zürich,Lyon,8574.00,4,train
Zürich,Lyon,17606.00,4.5,air
Zürich,Luxembourg,5340.00,5.25,coach
Zürich,Luxembourg,8485.00,3.75,train
Zürich,Luxembourg,15337.00,4.5,air
Zürich,Copenhagen,13866.00,16,coach
Zürich,Copenhagen,17625.00,10.25,train
Zürich,Copenhagen,19276.00,5.5,air
Zürich,Ljubljana,7505.00,8,coach
Zürich,Ljubljana,10576.00,5.5,train
Zürich,Ljubljana,18094.00,4.75,air
Zürich,Frankfurt,4835.00,5.25,coach
Zürich,Frankfurt,8663.00,3.75,train
Zürich,Frankfurt,16803.00,4.5,air
Milan,Budapest,12019.00,12.5,coach
Milan,Budapest,14079.00,8.25,train
Milan,Budapest,20388.00,5,air
Milan,Warsaw,17138.00,18.75,coach
Milan,Warsaw,20925.00,11.75,train
Milan,Warsaw,21452.00,5.75,air
Milan,London,13781.00,15.75,coach
Milan,London,20284.00,10,train
Milan,London,20243.00,5.25,air
Milan,Lyon,5808.00,5.75,coach
Milan,Lyon,9114.00,4,train
Milan,Lyon,15129.00,4.5,air
Milan,Luxembourg,8453.00,8.75,coach
Milan,Luxembourg,10504.00,5.75,train
Milan,Luxembourg,16311.00,4.75,air
Milan,Copenhagen,16804.00,19.25,coach
Milan,Copenhagen,20092.00,12,train
Milan,Copenhagen,21580.00,5.75,air
Milan,Ljubljana,5837.00,6.75,coach
Milan,Ljubljana,9708.00,4.75,train
Milan,Ljubljana,17886.00,4.5,air
Milan,Frankfurt,8492.00,8.75,coach
Milan,Frankfurt,10604.00,6,train
Milan,Frankfurt,16038.00,4.75,air
Budapest,Warsaw,7667.00,9.25,coach
Budapest,Warsaw,13186.00,6.25,train
Budapest,Warsaw,19053.00,4.75,air
Budapest,London,21647.00,24,coach
Budapest,London,24505.00,15,train
Budapest,London,22260.00,6,air
Budapest,Lyon,15829.00,17.5,coach
Budapest,Lyon,20232.00,11,train
Budapest,Lyon,20820.00,5.5,air
Budapest,Luxembourg,15150.00,16.25,coach
Budapest,Luxembourg,17272.00,10.25,train
Budapest,Luxembourg,20921.00,5.5,air
Budapest,Copenhagen,14336.00,17,coach
Budapest,Copenhagen,18392.00,10.75,train
Budapest,Copenhagen,20718.00,5.5,air
Budapest,Ljubljana,6170.00,6.25,coach
Budapest,Ljubljana,10026.00,4.5,train
Budapest,Ljubljana,14970.00,4.5,air
Budapest,Frankfurt,11727.00,13.5,coach
Budapest,Frankfurt,15043.00,8.75,train
Budapest,Frankfurt,20817.00,5.25,air
Warsaw,London,20392.00,25.5,coach
Warsaw,London,27345.00,15.75,train
Warsaw,London,23929.00,6.25,air
Warsaw,Lyon,20085.00,22.75,coach
Warsaw,Lyon,25578.00,14.25,train
Warsaw,Lyon,23780.00,6,air
Warsaw,Luxembourg,14717.00,18.75,coach
Warsaw,Luxembourg,23287.00,11.75,train
Warsaw,Luxembourg,21114.00,5.5,air
Warsaw,Copenhagen,10270.00,12.25,coach
Warsaw,Copenhagen,13811.00,8,train
Warsaw,Copenhagen,20910.00,5,air
Warsaw,Ljubljana,11900.00,13.75,coach
Warsaw,Ljubljana,18110.00,8.75,train
Warsaw,Ljubljana,21479.00,5.25,air
Warsaw,Frankfurt,14505.00,15.5,coach
Warsaw,Frankfurt,19500.00,9.75,train
Warsaw,Frankfurt,22237.00,5.25,air
London,Lyon,10188.00,12.25,coach
London,Lyon,16312.00,8,train
London,Lyon,19462.00,5,air
London,Luxembourg,8253.00,8.5,coach
London,Luxembourg,12391.00,5.75,train
London,Luxembourg,17234.00,4.75,air
London,Copenhagen,15206.00,17.25,coach
London,Copenhagen,20282.00,11,train
London,Copenhagen,23155.00,5.5,air
London,Ljubljana,18115.00,20.25,coach
London,Ljubljana,24106.00,12.75,train
London,Ljubljana,23976.00,5.75,air
London,Frankfurt,10767.00,11.25,coach
London,Frankfurt,13389.00,7.25,train
London,Frankfurt,17513.00,5,air
Lyon,Luxembourg,7364.00,7.5,coach
Lyon,Luxembourg,11303.00,5,train
Lyon,Luxembourg,18205.00,4.5,air
Lyon,Copenhagen,16886.00,20.5,coach
Lyon,Copenhagen,23136.00,12.75,train
Lyon,Copenhagen,24004.00,5.75,air
Lyon,Ljubljana,10150.00,12,coach
Lyon,Ljubljana,15582.00,7.75,train
Lyon,Ljubljana,18891.00,5,air
Lyon,Frankfurt,8149.00,9.5,coach
Lyon,Frankfurt,12283.00,6.25,train
Lyon,Frankfurt,16518.00,4.75,air
Luxembourg,Copenhagen,12803.00,13.75,coach
Luxembourg,Copenhagen,17687.00,8.75,train
Luxembourg,Copenhagen,20487.00,5.25,air
Luxembourg,Ljubljana,9758.00,12.25,coach
Luxembourg,Ljubljana,14781.00,8,train
Luxembourg,Ljubljana,19725.00,5,air
Luxembourg,Frankfurt,3615.00,3.75,coach
Luxembourg,Frankfurt,6674.00,3,train
Luxembourg,Frankfurt,16630.00,4.25,air
Copenhagen,Ljubljana,15758.00,17.75,coach
Copenhagen,Ljubljana,20837.00,11.25,train
Copenhagen,Ljubljana,19620.00,5.5,air
Copenhagen,Frankfurt,9737.00,11.5,coach
Copenhagen,Frankfurt,14988.00,7.5,train
Copenhagen,Frankfurt,19330.00,5,air
Ljubljana,Frankfurt,9732.00,10.5,coach
Ljubljana,Frankfurt,13692.00,6.75,train
Ljubljana,Frankfurt,19550.00,5,air
