from,to,cost,hours,by
Vienna,Prague,4948.14,4.75,coach
Vienna,Prague,8285.14,3.5,train
Vienna,Prague,14394.63,4.25,air
Vienna,Berlin,7360.43,9,coach
Vienna,Berlin,12700.94,6,train
Vienna,Berlin,18510.20,4.75,air
Vienna,Munich,5952.92,6.25,coach
Vienna,Munich,8759.66,4.25,train
Vienna,Munich,16802.67,4.5,air
Vienna,Paris,14834.58,17,coach
Vienna,Paris,20222.36,10.75,train
Vienna,Paris,19727.92,5.5,air
Vienna,Amsterdam,13493.66,16,coach
Vienna,Amsterdam,18462.50,10.25,train
Vienna,Amsterdam,21646.07,5.25,air
Vienna,Brussels,14495.44,15.5,coach
Vienna,Brussels,19897.97,9.75,train
Vienna,Brussels,20636.94,5.25,air
Vienna,Cologne,10813.70,12.5,coach
Vienna,Cologne,14763.12,8.25,train
Vienna,Cologne,17455.64,5,air
Vienna,Hamburg,10032.47,12.75,coach
Vienna,Hamburg,15549.58,8.25,train
Vienna,Hamburg,18618.35,5,air
Vienna,Leipzig,6897.27,7.75,coach
Vienna,Leipzig,11560.80,5.25,train
Vienna,Leipzig,17247.45,4.75,air
Vienna,Zürich,8891.77,10,coach
Vienna,Zürich,12158.52,6.5,train
Vienna,Zürich,16362.32,4.75,air
Vienna,Milan,8748.50,10.25,coach
Vienna,Milan,12222.95,6.75,train
Vienna,Milan,18272.57,4.75,air
Vienna,Budapest,4251.74,3.75,coach
Vienna,Budapest,7018.06,3,train
Vienna,Budapest,14453.43,4.25,air
Vienna,Warsaw,9101.00,9.5,coach
Vienna,Warsaw,13143.32,6.25,train
Vienna,Warsaw,18735.79,4.75,air
Vienna,London,18995.05,20.75,coach
Vienna,London,24886.56,13,train
Vienna,London,24134.75,5.75,air
Vienna,Lyon,12367.74,14.75,coach
Vienna,Lyon,19406.44,9.5,train
Vienna,Lyon,22081.38,5.25,air
Vienna,Luxembourg,10423.60,13,coach
Vienna,Luxembourg,16586.52,8.25,train
Vienna,Luxembourg,20208.22,5,air
Vienna,Copenhagen,12510.19,14.75,coach
Vienna,Copenhagen,17646.49,9.25,train
Vienna,Copenhagen,20102.27,5.25,air
Vienna,Ljubljana,5127.73,4.75,coach
Vienna,Ljubljana,7841.22,3.5,train
Vienna,Ljubljana,16952.87,4.5,air
Vienna,Frankfurt,8741.63,10.25,coach
Vienna,Frankfurt,14109.31,6.75,train
Vienna,Frankfurt,19657.65,4.75,air
Prague,Berlin,5005.28,5,coach
Prague,Berlin,7898.32,3.75,train
Prague,Berlin,15047.03,4.5,air
Prague,Munich,4943.32,5.25,coach
Prague,Munich,8660.69,3.75,train
Prague,Munich,15036.28,4.5,air
Prague,Paris,13756.60,14.75,coach
Prague,Paris,16857.37,9.5,train
Prague,Paris,21864.65,5.25,air
Prague,Amsterdam,10395.38,12.5,coach
Prague,Amsterdam,16725.71,8,train
Prague,Amsterdam,19963.71,5,air
Prague,Brussels,10752.73,12.25,coach
Prague,Brussels,15300.09,8,train
Prague,Brussels,19718.44,5,air
Prague,Cologne,8463.13,9.25,coach
Prague,Cologne,11797.87,6.25,train
Prague,Cologne,16790.10,4.75,air
Prague,Hamburg,7771.54,8.75,coach
Prague,Hamburg,12569.59,5.75,train
Prague,Hamburg,17960.72,4.75,air
Prague,Leipzig,3449.11,3.75,coach
Prague,Leipzig,7089.01,3,train
Prague,Leipzig,16078.59,4.25,air
Prague,Zürich,8675.23,9,coach
Prague,Zürich,11161.21,6,train
Prague,Zürich,18538.19,4.75,air
Prague,Milan,8635.37,10.75,coach
Prague,Milan,14098.28,7,train
Prague,Milan,17616.28,5,air
Prague,Budapest,6575.76,7.75,coach
Prague,Budapest,11379.30,5.25,train
Prague,Budapest,15752.91,4.75,air
Prague,Warsaw,8194.42,9.25,coach
Prague,Warsaw,12917.58,6,train
Prague,Warsaw,16840.90,4.75,air
Prague,London,14233.18,17.75,coach
Prague,London,22186.87,11.25,train
Prague,London,21157.64,5.5,air
Prague,Lyon,12753.08,14.25,coach
Prague,Lyon,15468.56,9,train
Prague,Lyon,19386.51,5.25,air
Prague,Luxembourg,8511.86,10.25,coach
Prague,Luxembourg,13692.29,6.75,train
Prague,Luxembourg,16735.89,4.75,air
Prague,Copenhagen,10319.34,10.75,coach
Prague,Copenhagen,12368.11,7,train
Prague,Copenhagen,19293.80,5,air
Prague,Ljubljana,6304.98,7.75,coach
Prague,Ljubljana,10086.78,5.25,train
Prague,Ljubljana,18180.61,4.75,air
Prague,Frankfurt,6156.05,7.25,coach
Prague,Frankfurt,9515.10,5,train
Prague,Frankfurt,17560.44,4.5,air
Berlin,Munich,7954.17,8.75,coach
Berlin,Munich,12154.40,5.75,train
Berlin,Munich,16183.14,4.75,air
Berlin,Paris,12441.44,15,coach
Berlin,Paris,16175.83,9.5,train
Berlin,Paris,20070.28,5.25,air
Berlin,Amsterdam,9760.78,10.5,coach
Berlin,Amsterdam,14074.06,7,train
Berlin,Amsterdam,19819.14,5,air
Berlin,Brussels,10602.04,11.5,coach
Berlin,Brussels,15483.51,7.5,train
Berlin,Brussels,19556.41,5,air
Berlin,Cologne,7655.72,8.5,coach
Berlin,Cologne,10865.95,5.75,train
Berlin,Cologne,18061.58,4.75,air
Berlin,Hamburg,4619.70,5,coach
Berlin,Hamburg,7294.90,3.75,train
Berlin,Hamburg,15769.94,4.5,air
Berlin,Leipzig,3412.54,3,coach
Berlin,Leipzig,5488.51,2.5,train
Berlin,Leipzig,15319.18,4.25,air
Berlin,Zürich,9693.25,11.25,coach
Berlin,Zürich,14256.33,7.5,train
Berlin,Zürich,17356.29,5,air
Berlin,Milan,13167.72,14,coach
Berlin,Milan,16052.30,9,train
Berlin,Milan,20268.19,5.25,air
Berlin,Budapest,9997.90,11.5,coach
Berlin,Budapest,13128.40,7.5,train
Berlin,Budapest,19043.32,5,air
Berlin,Warsaw,7819.71,9.5,coach
Berlin,Warsaw,11294.23,6.25,train
Berlin,Warsaw,16221.59,4.75,air
Berlin,London,13137.50,16.5,coach
Berlin,London,17802.29,10.5,train
Berlin,London,21507.87,5.5,air
Berlin,Lyon,13875.17,16.25,coach
Berlin,Lyon,20916.19,10.25,train
Berlin,Lyon,22619.86,5.5,air
Berlin,Luxembourg,10212.67,10.5,coach
Berlin,Luxembourg,12740.98,7,train
Berlin,Luxembourg,18154.98,5,air
Berlin,Copenhagen,5586.53,6.25,coach
Berlin,Copenhagen,9428.46,4.5,train
Berlin,Copenhagen,16930.01,4.5,air
Berlin,Ljubljana,11124.08,12,coach
Berlin,Ljubljana,15564.71,7.75,train
Berlin,Ljubljana,18079.36,5,air
Berlin,Frankfurt,6741.52,7.5,coach
Berlin,Frankfurt,10504.82,5.25,train
Berlin,Frankfurt,15353.04,4.5,air
Munich,Paris,10048.28,11.5,coach
Munich,Paris,14237.03,7.5,train
Munich,Paris,18028.88,5,air
Munich,Amsterdam,10370.09,11.5,coach
Munich,Amsterdam,13604.26,7.5,train
Munich,Amsterdam,20311.15,5,air
Munich,Brussels,9905.22,10.25,coach
Munich,Brussels,13784.15,6.75,train
Munich,Brussels,17993.61,4.75,air
Munich,Cologne,7164.68,8,coach
Munich,Cologne,10996.37,5.25,train
Munich,Cologne,15658.88,4.75,air
Munich,Hamburg,9128.27,10.5,coach
Munich,Hamburg,13512.56,7,train
Munich,Hamburg,17181.03,5,air
Munich,Leipzig,5401.92,6.25,coach
Munich,Leipzig,9819.98,4.5,train
Munich,Leipzig,16077.65,4.5,air
Munich,Zürich,4327.03,4.25,coach
Munich,Zürich,7945.98,3.25,train
Munich,Zürich,16021.32,4.25,air
Munich,Milan,5353.80,6,coach
Munich,Milan,9762.71,4.25,train
Munich,Milan,15945.15,4.5,air
Munich,Budapest,7479.73,9.25,coach
Munich,Budapest,12661.11,6.25,train
Munich,Budapest,16389.36,4.75,air
Munich,Warsaw,11442.12,13.75,coach
Munich,Warsaw,17810.28,8.75,train
Munich,Warsaw,20445.92,5.25,air
Munich,London,12046.99,15.5,coach
Munich,London,18261.09,10,train
Munich,London,20169.47,5.25,air
Munich,Lyon,8432.73,9.5,coach
Munich,Lyon,11705.88,6.25,train
Munich,Lyon,18225.26,4.75,air
Munich,Luxembourg,6266.55,7.5,coach
Munich,Luxembourg,10003.58,5.25,train
Munich,Luxembourg,16609.36,4.5,air
Munich,Copenhagen,13270.52,14.25,coach
Munich,Copenhagen,15604.23,9,train
Munich,Copenhagen,20943.49,5.25,air
Munich,Ljubljana,4868.66,5.5,coach
Munich,Ljubljana,8528.46,4,train
Munich,Ljubljana,15797.82,4.5,air
Munich,Frankfurt,5149.70,5.5,coach
Munich,Frankfurt,8834.56,4,train
Munich,Frankfurt,15808.35,4.5,air
Paris,Amsterdam,6586.87,7.5,coach
Paris,Amsterdam,10278.59,5,train
Paris,Amsterdam,18020.54,4.5,air
Paris,Brussels,4325.01,4.75,coach
Paris,Brussels,7644.08,3.5,train
Paris,Brussels,15724.64,4.25,air
Paris,Cologne,7018.16,7,coach
Paris,Cologne,10545.87,4.75,train
Paris,Cologne,18271.08,4.5,air
Paris,Hamburg,11846.23,12.75,coach
Paris,Hamburg,15047.41,8.25,train
Paris,Hamburg,18293.34,5,air
Paris,Leipzig,11276.83,13,coach
Paris,Leipzig,15166.74,8.5,train
Paris,Leipzig,19158.35,5,air
Paris,Zürich,7644.74,8.25,coach
Paris,Zürich,12036.35,5.5,train
Paris,Zürich,17625.56,4.75,air
Paris,Milan,9898.07,10.5,coach
Paris,Milan,12388.07,7,train
Paris,Milan,17836.31,5,air
Paris,Budapest,18782.95,20.25,coach
Paris,Budapest,21418.11,12.75,train
Paris,Budapest,22176.65,5.75,air
Paris,Warsaw,17794.63,23.25,coach
Paris,Warsaw,23849.32,14.5,train
Paris,Warsaw,25730.48,6,air
Paris,London,6190.08,6,coach
Paris,London,9228.85,4.25,train
Paris,London,15172.48,4.5,air
Paris,Lyon,5966.45,6.75,coach
Paris,Lyon,9158.82,4.75,train
Paris,Lyon,17273.28,4.5,air
Paris,Luxembourg,5029.50,5,coach
Paris,Luxembourg,7899.05,3.75,train
Paris,Luxembourg,16044.00,4.5,air
Paris,Copenhagen,13820.88,17.5,coach
Paris,Copenhagen,20631.53,11,train
Paris,Copenhagen,23349.52,5.5,air
Paris,Ljubljana,14057.09,15.5,coach
Paris,Ljubljana,16989.36,10,train
Paris,Ljubljana,20622.52,5.25,air
Paris,Frankfurt,7744.20,8.25,coach
Paris,Frankfurt,10618.97,5.5,train
Paris,Frankfurt,18722.02,4.75,air
Amsterdam,Brussels,3706.77,3.5,coach
Amsterdam,Brussels,6960.01,2.75,train
Amsterdam,Brussels,15896.41,4.25,air
Amsterdam,Cologne,4119.44,4.25,coach
Amsterdam,Cologne,7779.17,3.25,train
Amsterdam,Cologne,15056.67,4.25,air
Amsterdam,Hamburg,6651.79,7,coach
Amsterdam,Hamburg,10138.04,4.75,train
Amsterdam,Hamburg,17645.19,4.5,air
Amsterdam,Leipzig,9090.33,9.5,coach
Amsterdam,Leipzig,11789.05,6.25,train
Amsterdam,Leipzig,18361.36,4.75,air
Amsterdam,Zürich,9004.32,10.5,coach
Amsterdam,Zürich,13770.19,6.75,train
Amsterdam,Zürich,20045.06,5,air
Amsterdam,Milan,12283.01,13.75,coach
Amsterdam,Milan,15108.16,9,train
Amsterdam,Milan,19653.76,5.25,air
Amsterdam,Budapest,17025.36,19.25,coach
Amsterdam,Budapest,23822.55,12,train
Amsterdam,Budapest,22814.02,5.75,air
Amsterdam,Warsaw,17523.49,19.5,coach
Amsterdam,Warsaw,20153.79,12.25,train
Amsterdam,Warsaw,24199.03,5.75,air
Amsterdam,London,6400.35,6.5,coach
Amsterdam,London,9758.19,4.5,train
Amsterdam,London,17998.61,4.5,air
Amsterdam,Lyon,11549.35,12.25,coach
Amsterdam,Lyon,14005.79,8,train
Amsterdam,Lyon,20335.92,5,air
Amsterdam,Luxembourg,5686.06,5.75,coach
Amsterdam,Luxembourg,8145.75,4,train
Amsterdam,Luxembourg,17054.66,4.5,air
Amsterdam,Copenhagen,10093.05,11.25,coach
Amsterdam,Copenhagen,13356.40,7.5,train
Amsterdam,Copenhagen,19833.88,5,air
Amsterdam,Ljubljana,13051.22,16.5,coach
Amsterdam,Ljubljana,19774.80,10.5,train
Amsterdam,Ljubljana,20655.53,5.5,air
Amsterdam,Frankfurt,5800.45,6.5,coach
Amsterdam,Frankfurt,9657.99,4.5,train
Amsterdam,Frankfurt,16529.47,4.5,air
Brussels,Cologne,3880.43,3.5,coach
Brussels,Cologne,6417.02,2.75,train
Brussels,Cologne,15867.42,4.25,air
Brussels,Hamburg,8328.64,8.75,coach
Brussels,Hamburg,12569.51,6,train
Brussels,Hamburg,16309.84,4.75,air
Brussels,Leipzig,8230.56,10,coach
Brussels,Leipzig,12581.12,6.5,train
Brussels,Leipzig,17978.43,4.75,air
Brussels,Zürich,7155.57,8.25,coach
Brussels,Zürich,10109.43,5.5,train
Brussels,Zürich,17571.23,4.75,air
Brussels,Milan,11045.02,11.5,coach
Brussels,Milan,14069.84,7.5,train
Brussels,Milan,18936.04,5,air
Brussels,Budapest,15477.82,18.75,coach
Brussels,Budapest,21285.50,11.75,train
Brussels,Budapest,23510.86,5.5,air
Brussels,Warsaw,16427.91,20.25,coach
Brussels,Warsaw,23734.69,12.75,train
Brussels,Warsaw,22478.93,5.75,air
Brussels,London,5631.44,6,coach
Brussels,London,9639.28,4.25,train
Brussels,London,14977.70,4.5,air
Brussels,Lyon,8971.54,9.5,coach
Brussels,Lyon,11906.92,6.25,train
Brussels,Lyon,18413.87,4.75,air
Brussels,Luxembourg,3777.71,3.5,coach
Brussels,Luxembourg,6609.59,2.75,train
Brussels,Luxembourg,14947.39,4.25,air
Brussels,Copenhagen,12512.55,13.5,coach
Brussels,Copenhagen,15102.27,8.75,train
Brussels,Copenhagen,20185.79,5.25,air
Brussels,Ljubljana,12659.88,15,coach
Brussels,Ljubljana,18060.68,9.5,train
Brussels,Ljubljana,21748.84,5.25,air
Brussels,Frankfurt,5725.78,5.75,coach
Brussels,Frankfurt,8897.48,4,train
Brussels,Frankfurt,15639.35,4.5,air
Cologne,Hamburg,5542.88,6.5,coach
Cologne,Hamburg,8944.11,4.5,train
Cologne,Hamburg,15567.71,4.5,air
Cologne,Leipzig,6583.91,7,coach
Cologne,Leipzig,9598.51,4.75,train
Cologne,Leipzig,16294.00,4.5,air
Cologne,Zürich,6827.79,7,coach
Cologne,Zürich,9426.76,4.75,train
Cologne,Zürich,17863.70,4.5,air
Cologne,Milan,9513.38,10.5,coach
Cologne,Milan,13160.80,7,train
Cologne,Milan,19530.70,5,air
Cologne,Budapest,13170.82,16,coach
Cologne,Budapest,20181.95,10,train
Cologne,Budapest,22438.22,5.25,air
Cologne,Warsaw,14625.39,17.25,coach
Cologne,Warsaw,20774.66,10.75,train
Cologne,Warsaw,23130.03,5.5,air
Cologne,London,8381.06,9,coach
Cologne,London,12456.42,6,train
Cologne,London,18962.18,4.75,air
Cologne,Lyon,9620.65,10,coach
Cologne,Lyon,13569.92,6.5,train
Cologne,Lyon,19855.13,4.75,air
Cologne,Luxembourg,3125.26,3,coach
Cologne,Luxembourg,6184.73,2.5,train
Cologne,Luxembourg,15625.59,4.25,air
Cologne,Copenhagen,9667.00,11.25,coach
Cologne,Copenhagen,13946.32,7.5,train
Cologne,Copenhagen,17484.51,5,air
Cologne,Ljubljana,12150.45,12.75,coach
Cologne,Ljubljana,15264.22,8.25,train
Cologne,Ljubljana,19257.29,5,air
Cologne,Frankfurt,3434.38,3,coach
Cologne,Frankfurt,5568.97,2.5,train
Cologne,Frankfurt,16456.47,4.25,air
Hamburg,Leipzig,4960.30,5.5,coach
Hamburg,Leipzig,8014.67,4,train
Hamburg,Leipzig,16525.07,4.5,air
Hamburg,Zürich,9923.57,11.75,coach
Hamburg,Zürich,14276.98,7.75,train
Hamburg,Zürich,19889.16,5,air
Hamburg,Milan,11780.95,15,coach
Hamburg,Milan,16640.45,9.5,train
Hamburg,Milan,21731.79,5.25,air
Hamburg,Budapest,13275.84,15.75,coach
Hamburg,Budapest,19632.22,10,train
Hamburg,Budapest,19091.00,5.25,air
Hamburg,Warsaw,11887.08,13.75,coach
Hamburg,Warsaw,17732.07,8.75,train
Hamburg,Warsaw,19086.35,5.25,air
Hamburg,London,11856.05,13,coach
Hamburg,London,16222.70,8.25,train
Hamburg,London,19003.56,5,air
Hamburg,Lyon,14831.50,15.75,coach
Hamburg,Lyon,18224.57,10,train
Hamburg,Lyon,20509.45,5.25,air
Hamburg,Luxembourg,8249.21,9,coach
Hamburg,Luxembourg,11501.64,6,train
Hamburg,Luxembourg,18886.76,4.75,air
Hamburg,Copenhagen,5207.42,5.25,coach
Hamburg,Copenhagen,8455.83,3.75,train
Hamburg,Copenhagen,16228.47,4.5,air
Hamburg,Ljubljana,14079.37,15,coach
Hamburg,Ljubljana,19561.99,9.5,train
Hamburg,Ljubljana,21645.99,5.25,air
Hamburg,Frankfurt,6340.86,7,coach
Hamburg,Frankfurt,9724.13,4.75,train
Hamburg,Frankfurt,16882.67,4.5,air
Leipzig,Zürich,7458.89,8.75,coach
Leipzig,Zürich,12777.04,6,train
Leipzig,Zürich,18762.23,4.75,air
Leipzig,Milan,10149.55,11.5,coach
Leipzig,Milan,14983.74,7.5,train
Leipzig,Milan,20205.54,5,air
Leipzig,Budapest,8838.70,10.75,coach
Leipzig,Budapest,13723.86,7,train
Leipzig,Budapest,17121.25,5,air
Leipzig,Warsaw,8738.22,10.75,coach
Leipzig,Warsaw,12600.00,7,train
Leipzig,Warsaw,17386.38,5,air
Leipzig,London,11898.31,15.25,coach
Leipzig,London,17073.15,9.75,train
Leipzig,London,19896.50,5.25,air
Leipzig,Lyon,12216.70,13.75,coach
Leipzig,Lyon,17896.58,8.75,train
Leipzig,Lyon,21373.03,5.25,air
Leipzig,Luxembourg,7995.83,8.5,coach
Leipzig,Luxembourg,11469.95,5.75,train
Leipzig,Luxembourg,18937.51,4.75,air
Leipzig,Copenhagen,7043.02,8.5,coach
Leipzig,Copenhagen,10424.78,5.75,train
Leipzig,Copenhagen,18527.59,4.75,air
Leipzig,Ljubljana,9191.65,10.25,coach
Leipzig,Ljubljana,12298.98,6.75,train
Leipzig,Ljubljana,17734.32,4.75,air
Leipzig,Frankfurt,4907.78,5.25,coach
Leipzig,Frankfurt,8203.50,3.75,train
Leipzig,Frankfurt,15875.27,4.5,air
Zürich,Milan,4130.27,4,coach
Zürich,Milan,7033.78,3,train
Zürich,Milan,14545.90,4.25,air
Zürich,Budapest,12183.44,12.75,coach
Zürich,Budapest,17272.37,8.25,train
Zürich,Budapest,20912.53,5,air
Zürich,Warsaw,14828.69,17.5,coach
Zürich,Warsaw,19556.82,11,train
Zürich,Warsaw,20150.76,5.5,air
Zürich,London,12011.45,13,coach
Zürich,London,16545.67,8.5,train
Zürich,London,18562.66,5,air
Zürich,Lyon,5837.19,5.75,coach
Zürich,Lyon,8791.68,4,train
Zürich,Lyon,15978.81,4.5,air
Zürich,Luxembourg,5020.76,5.25,coach
Zürich,Luxembourg,8675.10,3.75,train
Zürich,Luxembourg,15960.05,4.5,air
Zürich,Copenhagen,14232.38,16,coach
Zürich,Copenhagen,17562.94,10.25,train
Zürich,Copenhagen,21621.73,5.5,air
Zürich,Ljubljana,6867.30,8,coach
Zürich,Ljubljana,11771.61,5.5,train
Zürich,Ljubljana,16244.01,4.75,air
Zürich,Frankfurt,4930.58,5.25,coach
Zürich,Frankfurt,8363.99,3.75,train
Zürich,Frankfurt,15753.91,4.5,air
Milan,Budapest,10541.61,12.5,coach
Milan,Budapest,14728.88,8.25,train
Milan,Budapest,20106.02,5,air
Milan,Warsaw,15491.58,18.75,coach
Milan,Warsaw,21450.36,11.75,train
Milan,Warsaw,21611.86,5.75,air
Milan,London,14468.06,15.75,coach
Milan,London,16913.19,10,train
Milan,London,20986.89,5.25,air
Milan,Lyon,5000.53,5.75,coach
Milan,Lyon,8060.99,4,train
Milan,Lyon,16608.00,4.5,air
Milan,Luxembourg,7613.28,8.75,coach
Milan,Luxembourg,10619.81,5.75,train
Milan,Luxembourg,17867.50,4.75,air
Milan,Copenhagen,17616.32,19.25,coach
Milan,Copenhagen,22685.16,12,train
Milan,Copenhagen,22093.82,5.75,air
Milan,Ljubljana,6682.88,6.75,coach
Milan,Ljubljana,10595.02,4.75,train
Milan,Ljubljana,15580.02,4.5,air
Milan,Frankfurt,7539.47,8.75,coach
Milan,Frankfurt,12777.16,6,train
Milan,Frankfurt,19081.28,4.75,air
Budapest,Warsaw,7782.96,9.25,coach
Budapest,Warsaw,11011.38,6.25,train
Budapest,Warsaw,17715.83,4.75,air
Budapest,London,18723.52,24,coach
Budapest,London,24984.47,15,train
Budapest,London,23378.40,6,air
Budapest,Lyon,15009.56,17.5,coach
Budapest,Lyon,20829.43,11,train
Budapest,Lyon,22001.16,5.5,air
Budapest,Luxembourg,15034.30,16.25,coach
Budapest,Luxembourg,17508.11,10.25,train
Budapest,Luxembourg,21031.83,5.5,air
Budapest,Copenhagen,13301.45,17,coach
Budapest,Copenhagen,20545.29,10.75,train
Budapest,Copenhagen,20896.73,5.5,air
Budapest,Ljubljana,5497.88,6.25,coach
Budapest,Ljubljana,8961.48,4.5,train
Budapest,Ljubljana,17074.95,4.5,air
Budapest,Frankfurt,11607.48,13.5,coach
Budapest,Frankfurt,17842.55,8.75,train
Budapest,Frankfurt,19068.89,5.25,air
Warsaw,London,22988.30,25.5,coach
Warsaw,London,25983.24,15.75,train
Warsaw,London,25276.59,6.25,air
Warsaw,Lyon,17479.65,22.75,coach
Warsaw,Lyon,24209.32,14.25,train
Warsaw,Lyon,22189.87,6,air
Warsaw,Luxembourg,14266.31,18.75,coach
Warsaw,Luxembourg,21098.09,11.75,train
Warsaw,Luxembourg,21878.22,5.5,air
Warsaw,Copenhagen,10170.98,12.25,coach
Warsaw,Copenhagen,15572.97,8,train
Warsaw,Copenhagen,17373.32,5,air
Warsaw,Ljubljana,11990.20,13.75,coach
Warsaw,Ljubljana,16821.77,8.75,train
Warsaw,Ljubljana,19404.35,5.25,air
Warsaw,Frankfurt,14359.68,15.5,coach
Warsaw,Frankfurt,16972.90,9.75,train
Warsaw,Frankfurt,20193.98,5.25,air
London,Lyon,10768.04,12.25,coach
London,Lyon,15233.99,8,train
London,Lyon,18938.32,5,air
London,Luxembourg,8386.82,8.5,coach
London,Luxembourg,12074.69,5.75,train
London,Luxembourg,17214.72,4.75,air
London,Copenhagen,14706.11,17.25,coach
London,Copenhagen,21703.09,11,train
London,Copenhagen,22314.54,5.5,air
London,Ljubljana,17619.62,20.25,coach
London,Ljubljana,25181.19,12.75,train
London,Ljubljana,20832.21,5.75,air
London,Frankfurt,9983.99,11.25,coach
London,Frankfurt,14424.55,7.25,train
London,Frankfurt,18457.44,5,air
Lyon,Luxembourg,7112.61,7.5,coach
Lyon,Luxembourg,9482.53,5,train
Lyon,Luxembourg,16446.90,4.5,air
Lyon,Copenhagen,17214.88,20.5,coach
Lyon,Copenhagen,25155.45,12.75,train
Lyon,Copenhagen,24796.64,5.75,air
Lyon,Ljubljana,11196.84,12,coach
Lyon,Ljubljana,15254.37,7.75,train
Lyon,Ljubljana,19246.96,5,air
Lyon,Frankfurt,7958.06,9.5,coach
Lyon,Frankfurt,12670.41,6.25,train
Lyon,Frankfurt,16695.03,4.75,air
Luxembourg,Copenhagen,13043.79,13.75,coach
Luxembourg,Copenhagen,15644.41,8.75,train
Luxembourg,Copenhagen,20994.47,5.25,air
Luxembourg,Ljubljana,11443.02,12.25,coach
Luxembourg,Ljubljana,14975.28,8,train
Luxembourg,Ljubljana,20837.56,5,air
Luxembourg,Frankfurt,3441.07,3.75,coach
Luxembourg,Frankfurt,6194.53,3,train
Luxembourg,Frankfurt,15334.24,4.25,air
Copenhagen,Ljubljana,13845.95,17.75,coach
Copenhagen,Ljubljana,21212.26,11.25,train
Copenhagen,Ljubljana,23509.89,5.5,air
Copenhagen,Frankfurt,9311.00,11.5,coach
Copenhagen,Frankfurt,15365.73,7.5,train
Copenhagen,Frankfurt,20280.23,5,air
Ljubljana,Frankfurt,8733.58,10.5,coach
Ljubljana,Frankfurt,13461.92,6.75,train
Ljubljana,Frankfurt,17701.15,5,air
