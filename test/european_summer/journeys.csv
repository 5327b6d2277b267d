from,to,cost,hours,by
London,Paris,4617.73,5.38,coach
London,Paris,7452.47,3.63,train
London,Paris,15828.57,3.46,flight
London,Berlin,8980.53,14.67,coach
London,Berlin,12515.48,8.63,train
London,Berlin,20793.39,4.32,flight
London,Vienna,10497.43,18.49,coach
London,Vienna,15147.57,10.68,train
London,Vienna,21570.93,4.68,flight
London,Prague,9213.96,15.78,coach
London,Prague,12809.60,9.23,train
London,Prague,21716.26,4.43,flight
London,Munich,8719.43,13.84,coach
London,Munich,11673.30,8.18,train
London,Munich,19163.79,4.25,flight
London,Zürich,7261.05,11.58,coach
London,Zürich,10504.80,6.96,train
London,Zürich,19322.85,4.03,flight
London,Milan,8429.40,14.09,coach
London,Milan,12410.84,8.32,train
London,Milan,19732.00,4.27,flight
London,Rome,11272.72,20.61,coach
London,Rome,15267.04,11.83,train
London,Rome,23900.02,4.88,flight
London,Madrid,10372.47,18.50,coach
London,Madrid,15107.23,10.69,train
London,Madrid,23455.35,4.68,flight
London,Barcelona,9620.84,16.69,coach
London,Barcelona,12983.00,9.72,train
London,Barcelona,22442.24,4.51,flight
London,Lisbon,12734.46,22.86,coach
London,Lisbon,16978.98,13.04,train
London,Lisbon,24704.63,5.09,flight
London,Amsterdam,5289.87,5.91,coach
London,Amsterdam,7341.97,3.91,train
London,Amsterdam,15451.10,3.50,flight
London,Brussels,4919.59,5.32,coach
London,Brussels,7326.51,3.60,train
London,Brussels,15820.71,3.45,flight
London,Hamburg,7683.65,11.55,coach
London,Hamburg,10699.43,6.95,train
London,Hamburg,18649.40,4.03,flight
London,Copenhagen,8778.54,15.32,coach
London,Copenhagen,12434.76,8.98,train
London,Copenhagen,20512.40,4.38,flight
London,Stockholm,12230.79,23.15,coach
London,Stockholm,17598.33,13.20,train
London,Stockholm,25192.36,5.11,flight
London,Oslo,10165.51,18.01,coach
London,Oslo,14134.70,10.43,train
London,Oslo,22471.67,4.63,flight
London,Warsaw,11911.66,22.53,coach
London,Warsaw,17338.67,12.86,train
London,Warsaw,24920.24,5.06,flight
London,Budapest,11805.20,21.40,coach
London,Budapest,16000.84,12.26,train
London,Budapest,24017.56,4.95,flight
London,Helsinki,15524.55,30.00,coach
London,Helsinki,21977.85,16.88,train
London,Helsinki,28567.60,5.75,flight
London,Dublin,5665.06,7.57,coach
London,Dublin,8618.00,4.81,train
London,Dublin,16074.77,3.66,flight
London,Lyon,7042.45,10.88,coach
London,Lyon,9832.51,6.59,train
London,Lyon,18548.53,3.97,flight
London,Cologne,5789.26,7.97,coach
London,Cologne,8586.53,5.02,train
London,Cologne,17405.68,3.70,flight
London,Zagreb,10955.04,19.57,coach
London,Zagreb,14475.45,11.27,train
London,Zagreb,22879.11,4.78,flight
London,Athens,15748.93,33.28,coach
London,Athens,23593.49,18.65,train
London,Athens,30197.05,6.06,flight
London,Leipzig,8566.64,13.54,coach
London,Leipzig,11524.39,8.02,train
London,Leipzig,20486.93,4.22,flight
London,Geneva,6991.38,11.10,coach
London,Geneva,10821.56,6.71,train
London,Geneva,18362.11,3.99,flight
London,Kraków,11114.05,21.47,coach
London,Kraków,16920.39,12.29,train
London,Kraków,24820.40,4.96,flight
London,Ljubljana,9826.16,17.97,coach
London,Ljubljana,14392.92,10.41,train
London,Ljubljana,22118.26,4.63,flight
Paris,London,4675.55,5.38,coach
Paris,London,7177.68,3.63,train
Paris,London,16296.61,3.46,flight
Paris,Berlin,8083.98,13.31,coach
Paris,Berlin,11977.69,7.90,train
Paris,Berlin,20240.44,4.20,flight
Paris,Vienna,9190.70,15.14,coach
Paris,Vienna,12842.14,8.88,train
Paris,Vienna,21519.36,4.37,flight
Paris,Prague,7988.32,13.16,coach
Paris,Prague,11563.78,7.82,train
Paris,Prague,19542.44,4.18,flight
Paris,Munich,6590.71,10.18,coach
Paris,Munich,9908.74,6.21,train
Paris,Munich,18555.23,3.90,flight
Paris,Zürich,5694.36,7.29,coach
Paris,Zürich,8035.40,4.66,train
Paris,Zürich,16139.34,3.63,flight
Paris,Milan,6531.02,9.41,coach
Paris,Milan,9114.47,5.80,train
Paris,Milan,17147.67,3.83,flight
Paris,Rome,9447.58,15.80,coach
Paris,Rome,12554.90,9.24,train
Paris,Rome,20222.44,4.43,flight
Paris,Madrid,8750.62,15.40,coach
Paris,Madrid,12869.19,9.03,train
Paris,Madrid,19827.95,4.39,flight
Paris,Barcelona,7941.23,12.39,coach
Paris,Barcelona,11235.06,7.40,train
Paris,Barcelona,19743.73,4.11,flight
Paris,Lisbon,11566.72,20.64,coach
Paris,Lisbon,16128.58,11.84,train
Paris,Lisbon,23612.27,4.88,flight
Paris,Amsterdam,5270.06,6.63,coach
Paris,Amsterdam,8011.41,4.30,train
Paris,Amsterdam,15651.00,3.57,flight
Paris,Brussels,4221.21,4.16,coach
Paris,Brussels,6683.05,2.97,train
Paris,Brussels,15069.54,3.34,flight
Paris,Hamburg,7102.28,11.38,coach
Paris,Hamburg,10532.11,6.86,train
Paris,Hamburg,18896.01,4.02,flight
Paris,Copenhagen,8907.40,15.65,coach
Paris,Copenhagen,13175.65,9.16,train
Paris,Copenhagen,20204.67,4.41,flight
Paris,Stockholm,12139.03,23.74,coach
Paris,Stockholm,17364.83,13.51,train
Paris,Stockholm,24665.71,5.17,flight
Paris,Oslo,11239.08,20.02,coach
Paris,Oslo,15298.61,11.51,train
Paris,Oslo,22758.17,4.82,flight
Paris,Warsaw,11596.06,20.59,coach
Paris,Warsaw,16277.42,11.82,train
Paris,Warsaw,24189.39,4.88,flight
Paris,Budapest,9745.64,17.95,coach
Paris,Budapest,13948.32,10.40,train
Paris,Budapest,21272.20,4.63,flight
Paris,Helsinki,15571.52,30.02,coach
Paris,Helsinki,20957.08,16.90,train
Paris,Helsinki,27339.76,5.76,flight
Paris,Dublin,7938.73,11.95,coach
Paris,Dublin,10446.57,7.16,train
Paris,Dublin,18143.78,4.07,flight
Paris,Lyon,5321.57,6.02,coach
Paris,Lyon,7553.28,3.97,train
Paris,Lyon,16460.45,3.51,flight
Paris,Cologne,5261.41,6.25,coach
Paris,Cologne,7439.77,4.10,train
Paris,Cologne,15988.80,3.54,flight
Paris,Zagreb,9342.43,15.51,coach
Paris,Zagreb,12283.24,9.08,train
Paris,Zagreb,21459.41,4.40,flight
Paris,Athens,14402.52,28.65,coach
Paris,Athens,20288.80,16.16,train
Paris,Athens,27279.52,5.63,flight
Paris,Leipzig,7677.82,11.60,coach
Paris,Leipzig,10699.19,6.98,train
Paris,Leipzig,18737.25,4.04,flight
Paris,Geneva,4992.53,6.26,coach
Paris,Geneva,7903.87,4.10,train
Paris,Geneva,15502.44,3.54,flight
Paris,Kraków,10615.84,18.85,coach
Paris,Kraków,14044.05,10.88,train
Paris,Kraków,21746.07,4.71,flight
Paris,Ljubljana,8525.52,13.88,coach
Paris,Ljubljana,11731.31,8.20,train
Paris,Ljubljana,20215.24,4.25,flight
Berlin,London,8918.04,14.67,coach
Berlin,London,12252.59,8.63,train
Berlin,London,20506.60,4.32,flight
Berlin,Paris,8091.20,13.31,coach
Berlin,Paris,11142.70,7.90,train
Berlin,Paris,20407.00,4.20,flight
Berlin,Vienna,5969.10,8.00,coach
Berlin,Vienna,9021.28,5.04,train
Berlin,Vienna,17175.04,3.70,flight
Berlin,Prague,4515.46,4.45,coach
Berlin,Prague,6448.91,3.12,train
Berlin,Prague,15253.86,3.37,flight
Berlin,Munich,5794.44,7.73,coach
Berlin,Munich,8355.27,4.89,train
Berlin,Munich,16143.08,3.67,flight
Berlin,Zürich,6599.21,10.07,coach
Berlin,Zürich,9433.37,6.15,train
Berlin,Zürich,18311.46,3.89,flight
Berlin,Milan,7753.08,12.43,coach
Berlin,Milan,10766.21,7.43,train
Berlin,Milan,19393.07,4.11,flight
Berlin,Rome,10242.29,17.33,coach
Berlin,Rome,14522.55,10.06,train
Berlin,Rome,20916.48,4.57,flight
Berlin,Madrid,13968.68,26.69,coach
Berlin,Madrid,19388.35,15.10,train
Berlin,Madrid,26697.07,5.44,flight
Berlin,Barcelona,11523.76,21.62,coach
Berlin,Barcelona,16275.91,12.37,train
Berlin,Barcelona,23711.56,4.97,flight
Berlin,Lisbon,16100.34,32.58,coach
Berlin,Lisbon,21750.57,18.28,train
Berlin,Lisbon,30421.91,5.99,flight
Berlin,Amsterdam,6754.43,9.37,coach
Berlin,Amsterdam,9908.69,5.77,train
Berlin,Amsterdam,17431.56,3.83,flight
Berlin,Brussels,6717.50,10.27,coach
Berlin,Brussels,9722.80,6.26,train
Berlin,Brussels,17258.14,3.91,flight
Berlin,Hamburg,4534.94,4.45,coach
Berlin,Hamburg,6474.08,3.13,train
Berlin,Hamburg,15076.16,3.37,flight
Berlin,Copenhagen,5140.59,5.64,coach
Berlin,Copenhagen,7528.96,3.77,train
Berlin,Copenhagen,15903.58,3.48,flight
Berlin,Stockholm,7982.21,12.34,coach
Berlin,Stockholm,11255.21,7.38,train
Berlin,Stockholm,19841.98,4.11,flight
Berlin,Oslo,7945.38,12.54,coach
Berlin,Oslo,10936.27,7.48,train
Berlin,Oslo,18492.55,4.12,flight
Berlin,Warsaw,6403.30,8.44,coach
Berlin,Warsaw,8600.25,5.28,train
Berlin,Warsaw,17223.67,3.74,flight
Berlin,Budapest,7196.77,10.35,coach
Berlin,Budapest,10353.53,6.30,train
Berlin,Budapest,18635.28,3.92,flight
Berlin,Helsinki,9535.90,17.61,coach
Berlin,Helsinki,13424.56,10.22,train
Berlin,Helsinki,22032.42,4.60,flight
Berlin,Dublin,10986.19,21.08,coach
Berlin,Dublin,15582.40,12.08,train
Berlin,Dublin,23223.53,4.92,flight
Berlin,Lyon,8897.42,14.40,coach
Berlin,Lyon,12671.38,8.49,train
Berlin,Lyon,20904.54,4.30,flight
Berlin,Cologne,6019.44,7.64,coach
Berlin,Cologne,8817.61,4.84,train
Berlin,Cologne,16216.30,3.67,flight
Berlin,Zagreb,7774.11,11.46,coach
Berlin,Zagreb,10477.23,6.90,train
Berlin,Zagreb,19144.50,4.02,flight
Berlin,Athens,13847.15,25.88,coach
Berlin,Athens,18203.64,14.67,train
Berlin,Athens,27422.92,5.37,flight
Berlin,Leipzig,3755.69,2.67,coach
Berlin,Leipzig,5825.25,2.17,train
Berlin,Leipzig,13954.80,3.20,flight
Berlin,Geneva,8262.94,13.06,coach
Berlin,Geneva,11185.52,7.76,train
Berlin,Geneva,19266.83,4.17,flight
Berlin,Kraków,6190.55,8.27,coach
Berlin,Kraków,9179.50,5.19,train
Berlin,Kraków,17197.29,3.73,flight
Berlin,Ljubljana,7139.88,10.71,coach
Berlin,Ljubljana,9780.67,6.50,train
Berlin,Ljubljana,18320.93,3.95,flight
Vienna,London,10048.84,18.49,coach
Vienna,London,14272.40,10.68,train
Vienna,London,22214.55,4.68,flight
Vienna,Paris,8948.25,15.14,coach
Vienna,Paris,12475.09,8.88,train
Vienna,Paris,21126.91,4.37,flight
Vienna,Berlin,5723.50,8.00,coach
Vienna,Berlin,8299.79,5.04,train
Vienna,Berlin,17292.96,3.70,flight
Vienna,Prague,4327.90,4.16,coach
Vienna,Prague,6867.45,2.97,train
Vienna,Prague,15091.32,3.34,flight
Vienna,Munich,4939.86,5.51,coach
Vienna,Munich,7358.36,3.70,train
Vienna,Munich,15005.71,3.47,flight
Vienna,Zürich,6385.09,8.84,coach
Vienna,Zürich,9093.84,5.49,train
Vienna,Zürich,16747.20,3.78,flight
Vienna,Milan,6219.94,9.14,coach
Vienna,Milan,8876.87,5.65,train
Vienna,Milan,17180.12,3.81,flight
Vienna,Rome,7250.30,11.29,coach
Vienna,Rome,10575.12,6.81,train
Vienna,Rome,19327.46,4.01,flight
Vienna,Madrid,12452.12,24.84,coach
Vienna,Madrid,17478.44,14.11,train
Vienna,Madrid,24583.18,5.27,flight
Vienna,Barcelona,10468.26,18.82,coach
Vienna,Barcelona,14689.08,10.86,train
Vienna,Barcelona,21527.57,4.71,flight
Vienna,Lisbon,15352.65,31.06,coach
Vienna,Lisbon,21086.14,17.46,train
Vienna,Lisbon,28077.41,5.85,flight
Vienna,Amsterdam,8496.35,14.22,coach
Vienna,Amsterdam,11671.19,8.39,train
Vienna,Amsterdam,19514.96,4.28,flight
Vienna,Brussels,8138.17,13.68,coach
Vienna,Brussels,11641.66,8.09,train
Vienna,Brussels,19816.34,4.23,flight
Vienna,Hamburg,7258.37,11.36,coach
Vienna,Hamburg,10755.50,6.85,train
Vienna,Hamburg,18334.14,4.01,flight
Vienna,Copenhagen,7995.95,13.04,coach
Vienna,Copenhagen,11089.54,7.75,train
Vienna,Copenhagen,20488.66,4.17,flight
Vienna,Stockholm,10579.17,18.19,coach
Vienna,Stockholm,13849.54,10.53,train
Vienna,Stockholm,22932.90,4.65,flight
Vienna,Oslo,11126.30,19.95,coach
Vienna,Oslo,15948.19,11.47,train
Vienna,Oslo,24176.59,4.82,flight
Vienna,Warsaw,6324.24,8.45,coach
Vienna,Warsaw,9206.73,5.28,train
Vienna,Warsaw,17094.42,3.74,flight
Vienna,Budapest,3990.30,3.43,coach
Vienna,Budapest,6178.80,2.58,train
Vienna,Budapest,14749.92,3.27,flight
Vienna,Helsinki,11509.00,21.49,coach
Vienna,Helsinki,17021.65,12.30,train
Vienna,Helsinki,23989.79,4.96,flight
Vienna,Dublin,13168.17,25.52,coach
Vienna,Dublin,19014.23,14.47,train
Vienna,Dublin,26130.87,5.33,flight
Vienna,Lyon,8056.96,13.18,coach
Vienna,Lyon,11432.47,7.83,train
Vienna,Lyon,20119.15,4.18,flight
Vienna,Cologne,7092.89,11.20,coach
Vienna,Cologne,10765.59,6.76,train
Vienna,Cologne,18270.71,4.00,flight
Vienna,Zagreb,4240.28,4.33,coach
Vienna,Zagreb,6382.70,3.06,train
Vienna,Zagreb,14843.89,3.36,flight
Vienna,Athens,10489.28,18.38,coach
Vienna,Athens,15011.90,10.63,train
Vienna,Athens,21299.70,4.67,flight
Vienna,Leipzig,5730.20,6.95,coach
Vienna,Leipzig,8152.03,4.47,train
Vienna,Leipzig,15685.25,3.60,flight
Vienna,Geneva,7454.76,11.70,coach
Vienna,Geneva,10430.52,7.03,train
Vienna,Geneva,19717.64,4.05,flight
Vienna,Kraków,4741.38,5.23,coach
Vienna,Kraków,6880.61,3.55,train
Vienna,Kraków,14797.23,3.44,flight
Vienna,Ljubljana,4361.61,4.37,coach
Vienna,Ljubljana,6448.67,3.09,train
Vienna,Ljubljana,15026.46,3.36,flight
Prague,London,9246.15,15.78,coach
Prague,London,13272.18,9.23,train
Prague,London,20881.04,4.43,flight
Prague,Paris,8024.66,13.16,coach
Prague,Paris,11555.32,7.82,train
Prague,Paris,19595.96,4.18,flight
Prague,Berlin,4272.62,4.45,coach
Prague,Berlin,6469.70,3.12,train
Prague,Berlin,14446.77,3.37,flight
Prague,Vienna,4441.39,4.16,coach
Prague,Vienna,6702.28,2.97,train
Prague,Vienna,14291.85,3.34,flight
Prague,Munich,4479.59,4.81,coach
Prague,Munich,7218.19,3.32,train
Prague,Munich,15616.97,3.40,flight
Prague,Zürich,5656.72,8.00,coach
Prague,Zürich,8643.17,5.04,train
Prague,Zürich,17640.32,3.70,flight
Prague,Milan,6763.78,9.59,coach
Prague,Milan,9425.64,5.89,train
Prague,Milan,18356.55,3.85,flight
Prague,Rome,8456.58,13.65,coach
Prague,Rome,12409.12,8.08,train
Prague,Rome,20543.86,4.23,flight
Prague,Madrid,12483.65,24.85,coach
Prague,Madrid,18144.39,14.11,train
Prague,Madrid,26388.96,5.27,flight
Prague,Barcelona,11049.30,19.27,coach
Prague,Barcelona,15431.03,11.11,train
Prague,Barcelona,23509.43,4.75,flight
Prague,Lisbon,15161.09,30.95,coach
Prague,Lisbon,21432.64,17.40,train
Prague,Lisbon,28193.56,5.84,flight
Prague,Amsterdam,7545.54,11.06,coach
Prague,Amsterdam,10921.05,6.68,train
Prague,Amsterdam,18321.77,3.99,flight
Prague,Brussels,7100.34,10.99,coach
Prague,Brussels,10128.53,6.65,train
Prague,Brussels,17796.22,3.98,flight
Prague,Hamburg,5566.86,7.70,coach
Prague,Hamburg,8186.98,4.88,train
Prague,Hamburg,17535.68,3.67,flight
Prague,Copenhagen,6745.60,9.58,coach
Prague,Copenhagen,9367.61,5.89,train
Prague,Copenhagen,18591.77,3.85,flight
Prague,Stockholm,8735.40,15.59,coach
Prague,Stockholm,13476.25,9.13,train
Prague,Stockholm,20007.73,4.41,flight
Prague,Oslo,9332.72,16.49,coach
Prague,Oslo,12813.96,9.61,train
Prague,Oslo,21266.60,4.49,flight
Prague,Warsaw,6113.90,8.15,coach
Prague,Warsaw,9095.38,5.12,train
Prague,Warsaw,17209.62,3.71,flight
Prague,Budapest,5200.30,6.83,coach
Prague,Budapest,8024.45,4.41,train
Prague,Budapest,17025.55,3.59,flight
Prague,Helsinki,11114.68,19.90,coach
Prague,Helsinki,14789.73,11.45,train
Prague,Helsinki,24293.16,4.81,flight
Prague,Dublin,11514.54,22.68,coach
Prague,Dublin,17691.86,12.94,train
Prague,Dublin,25018.80,5.07,flight
Prague,Lyon,7719.64,12.61,coach
Prague,Lyon,11498.51,7.52,train
Prague,Lyon,19828.30,4.13,flight
Prague,Cologne,6284.85,8.32,coach
Prague,Cologne,9274.73,5.21,train
Prague,Cologne,17358.26,3.73,flight
Prague,Zagreb,5977.50,7.52,coach
Prague,Zagreb,8181.42,4.78,train
Prague,Zagreb,16097.19,3.66,flight
Prague,Athens,11964.51,22.00,coach
Prague,Athens,17014.15,12.58,train
Prague,Athens,25010.84,5.01,flight
Prague,Leipzig,3932.37,3.32,coach
Prague,Leipzig,6343.30,2.52,train
Prague,Leipzig,14660.90,3.26,flight
Prague,Geneva,6988.12,11.14,coach
Prague,Geneva,10850.91,6.73,train
Prague,Geneva,18726.36,3.99,flight
Prague,Kraków,5184.66,6.24,coach
Prague,Kraków,7906.26,4.09,train
Prague,Kraków,15434.05,3.54,flight
Prague,Ljubljana,5411.20,6.84,coach
Prague,Ljubljana,7901.17,4.42,train
Prague,Ljubljana,17049.40,3.59,flight
Munich,London,8793.65,13.84,coach
Munich,London,11960.39,8.18,train
Munich,London,20417.12,4.25,flight
Munich,Paris,6781.80,10.18,coach
Munich,Paris,9716.79,6.21,train
Munich,Paris,18268.04,3.90,flight
Munich,Berlin,5736.57,7.73,coach
Munich,Berlin,8906.75,4.89,train
Munich,Berlin,17155.47,3.67,flight
Munich,Vienna,5066.45,5.51,coach
Munich,Vienna,7551.43,3.70,train
Munich,Vienna,16195.80,3.47,flight
Munich,Prague,4382.47,4.81,coach
Munich,Prague,6823.68,3.32,train
Munich,Prague,14988.54,3.40,flight
Munich,Zürich,4066.14,3.92,coach
Munich,Zürich,6514.72,2.84,train
Munich,Zürich,14985.59,3.32,flight
Munich,Milan,4988.79,5.32,coach
Munich,Milan,7037.26,3.60,train
Munich,Milan,16123.94,3.45,flight
Munich,Rome,6956.53,10.38,coach
Munich,Rome,10393.36,6.32,train
Munich,Rome,19047.21,3.92,flight
Munich,Madrid,11577.70,20.59,coach
Munich,Madrid,16222.50,11.82,train
Munich,Madrid,22808.48,4.88,flight
Munich,Barcelona,8987.73,14.96,coach
Munich,Barcelona,12805.18,8.78,train
Munich,Barcelona,21598.46,4.35,flight
Munich,Lisbon,14060.68,26.73,coach
Munich,Lisbon,19429.36,15.13,train
Munich,Lisbon,27606.71,5.45,flight
Munich,Amsterdam,6796.41,10.26,coach
Munich,Amsterdam,10428.19,6.26,train
Munich,Amsterdam,17372.74,3.91,flight
Munich,Brussels,6109.83,9.14,coach
Munich,Brussels,9295.86,5.65,train
Munich,Brussels,17868.09,3.81,flight
Munich,Hamburg,6350.88,9.38,coach
Munich,Hamburg,9892.05,5.78,train
Munich,Hamburg,16814.55,3.83,flight
Munich,Copenhagen,8240.45,12.60,coach
Munich,Copenhagen,11415.90,7.51,train
Munich,Copenhagen,19295.47,4.13,flight
Munich,Stockholm,10900.60,19.51,coach
Munich,Stockholm,15346.07,11.24,train
Munich,Stockholm,21882.41,4.77,flight
Munich,Oslo,10662.42,19.23,coach
Munich,Oslo,15526.30,11.09,train
Munich,Oslo,22945.57,4.75,flight
Munich,Warsaw,7469.41,12.26,coach
Munich,Warsaw,10708.81,7.33,train
Munich,Warsaw,19233.84,4.10,flight
Munich,Budapest,6089.44,8.28,coach
Munich,Budapest,8651.79,5.19,train
Munich,Budapest,17510.29,3.73,flight
Munich,Helsinki,12641.45,24.18,coach
Munich,Helsinki,16925.00,13.75,train
Munich,Helsinki,25070.84,5.21,flight
Munich,Dublin,11314.63,20.91,coach
Munich,Dublin,15579.44,11.99,train
Munich,Dublin,22990.52,4.90,flight
Munich,Lyon,6006.86,8.47,coach
Munich,Lyon,8621.77,5.29,train
Munich,Lyon,17908.18,3.74,flight
Munich,Cologne,5684.47,7.04,coach
Munich,Cologne,8456.56,4.52,train
Munich,Cologne,16334.56,3.61,flight
Munich,Zagreb,5424.54,6.36,coach
Munich,Zagreb,8096.76,4.16,train
Munich,Zagreb,16287.62,3.55,flight
Munich,Athens,10891.21,20.89,coach
Munich,Athens,16026.28,11.98,train
Munich,Athens,22818.78,4.90,flight
Munich,Leipzig,4799.81,5.64,coach
Munich,Leipzig,7078.70,3.77,train
Munich,Leipzig,15229.06,3.48,flight
Munich,Geneva,5721.72,6.98,coach
Munich,Geneva,7882.15,4.49,train
Munich,Geneva,17140.32,3.60,flight
Munich,Kraków,6357.05,9.72,coach
Munich,Kraków,9756.74,5.96,train
Munich,Kraków,17339.44,3.86,flight
Munich,Ljubljana,4870.17,4.88,coach
Munich,Ljubljana,6671.01,3.36,train
Munich,Ljubljana,15517.92,3.41,flight
Zürich,London,7304.40,11.58,coach
Zürich,London,10583.51,6.96,train
Zürich,London,19409.98,4.03,flight
Zürich,Paris,5724.92,7.29,coach
Zürich,Paris,8528.24,4.66,train
Zürich,Paris,16556.40,3.63,flight
Zürich,Berlin,6785.56,10.07,coach
Zürich,Berlin,10118.49,6.15,train
Zürich,Berlin,18543.85,3.89,flight
Zürich,Vienna,6008.85,8.84,coach
Zürich,Vienna,8836.80,5.49,train
Zürich,Vienna,17102.14,3.78,flight
Zürich,Prague,5805.32,8.00,coach
Zürich,Prague,8345.82,5.04,train
Zürich,Prague,16417.87,3.70,flight
Zürich,Munich,4103.49,3.92,coach
Zürich,Munich,6154.11,2.84,train
Zürich,Munich,15182.76,3.32,flight
Zürich,Milan,4283.15,3.60,coach
Zürich,Milan,6046.11,2.67,train
Zürich,Milan,15093.17,3.29,flight
Zürich,Rome,7124.14,10.17,coach
Zürich,Rome,10103.05,6.21,train
Zürich,Rome,17421.76,3.90,flight
Zürich,Madrid,10257.53,17.38,coach
Zürich,Madrid,14338.91,10.09,train
Zürich,Madrid,21642.17,4.58,flight
Zürich,Barcelona,7288.53,12.06,coach
Zürich,Barcelona,10998.75,7.23,train
Zürich,Barcelona,19416.61,4.08,flight
Zürich,Lisbon,12339.48,23.46,coach
Zürich,Lisbon,17838.00,13.36,train
Zürich,Lisbon,25559.98,5.14,flight
Zürich,Amsterdam,6220.92,9.27,coach
Zürich,Amsterdam,9574.88,5.72,train
Zürich,Amsterdam,18350.16,3.82,flight
Zürich,Brussels,5579.86,7.38,coach
Zürich,Brussels,8573.95,4.71,train
Zürich,Brussels,16558.07,3.64,flight
Zürich,Hamburg,7130.67,10.46,coach
Zürich,Hamburg,10489.39,6.36,train
Zürich,Hamburg,17516.06,3.93,flight
Zürich,Copenhagen,9025.43,14.34,coach
Zürich,Copenhagen,12481.81,8.45,train
Zürich,Copenhagen,19339.55,4.29,flight
Zürich,Stockholm,11790.13,21.86,coach
Zürich,Stockholm,17034.91,12.50,train
Zürich,Stockholm,24405.71,4.99,flight
Zürich,Oslo,11507.41,20.47,coach
Zürich,Oslo,15872.30,11.75,train
Zürich,Oslo,22701.47,4.86,flight
Zürich,Warsaw,9477.79,15.60,coach
Zürich,Warsaw,13249.13,9.13,train
Zürich,Warsaw,21459.23,4.41,flight
Zürich,Budapest,7141.43,11.45,coach
Zürich,Budapest,10464.64,6.90,train
Zürich,Budapest,19023.70,4.02,flight
Zürich,Helsinki,14235.67,27.04,coach
Zürich,Helsinki,20196.43,15.29,train
Zürich,Helsinki,26501.76,5.48,flight
Zürich,Dublin,9930.18,18.55,coach
Zürich,Dublin,14424.32,10.72,train
Zürich,Dublin,21864.80,4.68,flight
Zürich,Lyon,4897.23,5.12,coach
Zürich,Lyon,7199.98,3.49,train
Zürich,Lyon,15553.48,3.43,flight
Zürich,Cologne,5320.46,6.27,coach
Zürich,Cologne,7503.73,4.10,train
Zürich,Cologne,16489.89,3.54,flight
Zürich,Zagreb,6236.34,8.72,coach
Zürich,Zagreb,9523.06,5.43,train
Zürich,Zagreb,17561.58,3.77,flight
Zürich,Athens,12010.44,22.26,coach
Zürich,Athens,15897.80,12.72,train
Zürich,Athens,23208.53,5.03,flight
Zürich,Leipzig,5813.22,7.90,coach
Zürich,Leipzig,8627.92,4.99,train
Zürich,Leipzig,16219.05,3.69,flight
Zürich,Geneva,4045.72,3.64,coach
Zürich,Geneva,6140.25,2.69,train
Zürich,Geneva,14248.80,3.29,flight
Zürich,Kraków,8241.22,13.14,coach
Zürich,Kraków,11463.55,7.80,train
Zürich,Kraków,20436.87,4.18,flight
Zürich,Ljubljana,5703.06,7.09,coach
Zürich,Ljubljana,8103.29,4.55,train
Zürich,Ljubljana,16084.41,3.61,flight
Milan,London,8440.45,14.09,coach
Milan,London,12311.79,8.32,train
Milan,London,20631.05,4.27,flight
Milan,Paris,6758.86,9.41,coach
Milan,Paris,9846.23,5.80,train
Milan,Paris,18207.13,3.83,flight
Milan,Berlin,7644.73,12.43,coach
Milan,Berlin,11155.03,7.43,train
Milan,Berlin,19393.44,4.11,flight
Milan,Vienna,6538.97,9.14,coach
Milan,Vienna,9342.43,5.65,train
Milan,Vienna,16791.04,3.81,flight
Milan,Prague,6711.63,9.59,coach
Milan,Prague,9353.78,5.89,train
Milan,Prague,17230.58,3.85,flight
Milan,Munich,4591.63,5.32,coach
Milan,Munich,7198.32,3.60,train
Milan,Munich,14938.57,3.45,flight
Milan,Zürich,4027.45,3.60,coach
Milan,Zürich,6541.60,2.67,train
Milan,Zürich,13906.20,3.29,flight
Milan,Rome,5336.53,7.17,coach
Milan,Rome,8011.34,4.59,train
Milan,Rome,16659.43,3.62,flight
Milan,Madrid,9409.95,16.20,coach
Milan,Madrid,13899.86,9.45,train
Milan,Madrid,21074.83,4.47,flight
Milan,Barcelona,6912.55,10.28,coach
Milan,Barcelona,9665.06,6.26,train
Milan,Barcelona,18452.39,3.91,flight
Milan,Lisbon,12186.71,22.42,coach
Milan,Lisbon,16394.79,12.80,train
Milan,Lisbon,25256.77,5.05,flight
Milan,Amsterdam,7762.39,12.32,coach
Milan,Amsterdam,11004.16,7.37,train
Milan,Amsterdam,19194.27,4.10,flight
Milan,Brussels,6801.44,10.28,coach
Milan,Brussels,10012.22,6.27,train
Milan,Brussels,17649.98,3.91,flight
Milan,Hamburg,8048.73,13.37,coach
Milan,Hamburg,11139.14,7.93,train
Milan,Hamburg,18991.41,4.20,flight
Milan,Copenhagen,9827.84,17.06,coach
Milan,Copenhagen,14232.65,9.92,train
Milan,Copenhagen,22708.22,4.55,flight
Milan,Stockholm,12481.36,24.27,coach
Milan,Stockholm,18110.77,13.80,train
Milan,Stockholm,26576.49,5.22,flight
Milan,Oslo,12749.95,23.40,coach
Milan,Oslo,17016.45,13.33,train
Milan,Oslo,25397.94,5.14,flight
Milan,Warsaw,9987.58,16.76,coach
Milan,Warsaw,13392.80,9.75,train
Milan,Warsaw,21994.88,4.52,flight
Milan,Budapest,7006.62,11.20,coach
Milan,Budapest,10180.09,6.76,train
Milan,Budapest,19448.00,4.00,flight
Milan,Helsinki,14922.21,28.99,coach
Milan,Helsinki,19714.54,16.34,train
Milan,Helsinki,26613.27,5.66,flight
Milan,Dublin,11025.68,20.85,coach
Milan,Dublin,15915.57,11.96,train
Milan,Dublin,23189.79,4.90,flight
Milan,Lyon,4823.90,5.11,coach
Milan,Lyon,6763.42,3.48,train
Milan,Lyon,14718.27,3.43,flight
Milan,Cologne,6499.27,9.36,coach
Milan,Cologne,9341.57,5.77,train
Milan,Cologne,16864.62,3.83,flight
Milan,Zagreb,5587.17,7.61,coach
Milan,Zagreb,8183.63,4.83,train
Milan,Zagreb,16323.53,3.66,flight
Milan,Athens,11368.61,19.74,coach
Milan,Athens,15934.54,11.36,train
Milan,Athens,23169.94,4.80,flight
Milan,Leipzig,6696.86,10.28,coach
Milan,Leipzig,9961.46,6.27,train
Milan,Leipzig,18309.47,3.91,flight
Milan,Geneva,4031.10,3.92,coach
Milan,Geneva,6626.55,2.84,train
Milan,Geneva,14528.25,3.32,flight
Milan,Kraków,8230.45,13.83,coach
Milan,Kraków,11516.85,8.18,train
Milan,Kraków,20223.73,4.24,flight
Milan,Ljubljana,5004.01,6.11,coach
Milan,Ljubljana,7845.22,4.02,train
Milan,Ljubljana,16085.22,3.52,flight
Rome,London,11376.09,20.61,coach
Rome,London,15878.10,11.83,train
Rome,London,22540.71,4.88,flight
Rome,Paris,8885.42,15.80,coach
Rome,Paris,13630.72,9.24,train
Rome,Paris,20602.54,4.43,flight
Rome,Berlin,9814.51,17.33,coach
Rome,Berlin,13558.10,10.06,train
Rome,Berlin,21365.40,4.57,flight
Rome,Vienna,7153.39,11.29,coach
Rome,Vienna,10997.70,6.81,train
Rome,Vienna,18435.13,4.01,flight
Rome,Prague,8289.72,13.65,coach
Rome,Prague,11359.34,8.08,train
Rome,Prague,19725.66,4.23,flight
Rome,Munich,6687.79,10.38,coach
Rome,Munich,10015.63,6.32,train
Rome,Munich,18038.29,3.92,flight
Rome,Zürich,6610.13,10.17,coach
Rome,Zürich,10118.80,6.21,train
Rome,Zürich,18390.01,3.90,flight
Rome,Milan,5365.16,7.17,coach
Rome,Milan,8127.07,4.59,train
Rome,Milan,16204.63,3.62,flight
Rome,Madrid,9944.84,17.56,coach
Rome,Madrid,14619.71,10.19,train
Rome,Madrid,22445.55,4.59,flight
Rome,Barcelona,7188.93,11.27,coach
Rome,Barcelona,10747.19,6.80,train
Rome,Barcelona,18804.48,4.01,flight
Rome,Lisbon,13074.92,23.59,coach
Rome,Lisbon,18224.48,13.43,train
Rome,Lisbon,25628.99,5.16,flight
Rome,Amsterdam,10439.18,18.94,coach
Rome,Amsterdam,14758.70,10.93,train
Rome,Amsterdam,23814.86,4.72,flight
Rome,Brussels,10146.74,16.95,coach
Rome,Brussels,13644.81,9.86,train
Rome,Brussels,20666.21,4.54,flight
Rome,Hamburg,10869.90,19.24,coach
Rome,Hamburg,15001.82,11.09,train
Rome,Hamburg,22029.92,4.75,flight
Rome,Copenhagen,11407.71,22.38,coach
Rome,Copenhagen,17568.83,12.78,train
Rome,Copenhagen,23342.25,5.04,flight
Rome,Stockholm,15010.12,28.70,coach
Rome,Stockholm,21135.93,16.19,train
Rome,Stockholm,28932.42,5.63,flight
Rome,Oslo,14990.73,29.10,coach
Rome,Oslo,19579.71,16.40,train
Rome,Oslo,27299.53,5.67,flight
Rome,Warsaw,10439.09,19.08,coach
Rome,Warsaw,15370.28,11.01,train
Rome,Warsaw,23301.70,4.73,flight
Rome,Budapest,7394.27,11.67,coach
Rome,Budapest,10910.00,7.02,train
Rome,Budapest,19484.51,4.04,flight
Rome,Helsinki,15581.26,32.27,coach
Rome,Helsinki,21888.17,18.11,train
Rome,Helsinki,29061.70,5.97,flight
Rome,Dublin,13508.80,27.17,coach
Rome,Dublin,18686.14,15.36,train
Rome,Dublin,26692.66,5.49,flight
Rome,Lyon,7068.82,10.64,coach
Rome,Lyon,9855.94,6.46,train
Rome,Lyon,18847.26,3.95,flight
Rome,Cologne,9589.25,15.88,coach
Rome,Cologne,13059.04,9.28,train
Rome,Cologne,20710.75,4.44,flight
Rome,Zagreb,5830.56,7.68,coach
Rome,Zagreb,8368.35,4.87,train
Rome,Zagreb,16509.84,3.67,flight
Rome,Athens,8080.55,13.72,coach
Rome,Athens,11430.41,8.12,train
Rome,Athens,20692.64,4.23,flight
Rome,Leipzig,8952.59,15.41,coach
Rome,Leipzig,12428.90,9.03,train
Rome,Leipzig,19915.02,4.39,flight
Rome,Geneva,7059.41,10.04,coach
Rome,Geneva,10121.70,6.14,train
Rome,Geneva,18224.71,3.89,flight
Rome,Kraków,8725.20,15.62,coach
Rome,Kraków,12425.61,9.14,train
Rome,Kraków,21018.61,4.41,flight
Rome,Ljubljana,5947.86,7.48,coach
Rome,Ljubljana,8572.50,4.76,train
Rome,Ljubljana,16374.86,3.65,flight
Madrid,London,10119.54,18.50,coach
Madrid,London,14604.06,10.69,train
Madrid,London,22426.92,4.68,flight
Madrid,Paris,8697.38,15.40,coach
Madrid,Paris,13042.18,9.03,train
Madrid,Paris,19917.42,4.39,flight
Madrid,Berlin,14391.42,26.69,coach
Madrid,Berlin,19265.47,15.10,train
Madrid,Berlin,25988.53,5.44,flight
Madrid,Vienna,13162.62,24.84,coach
Madrid,Vienna,18261.77,14.11,train
Madrid,Vienna,24981.42,5.27,flight
Madrid,Prague,13559.89,24.85,coach
Madrid,Prague,18463.17,14.11,train
Madrid,Prague,24974.10,5.27,flight
Madrid,Munich,11313.64,20.59,coach
Madrid,Munich,16094.74,11.82,train
Madrid,Munich,22448.99,4.88,flight
Madrid,Zürich,9412.46,17.38,coach
Madrid,Zürich,14610.86,10.09,train
Madrid,Zürich,21550.74,4.58,flight
Madrid,Milan,9001.98,16.20,coach
Madrid,Milan,13345.81,9.45,train
Madrid,Milan,20494.32,4.47,flight
Madrid,Rome,10458.31,17.56,coach
Madrid,Rome,14620.08,10.19,train
Madrid,Rome,21112.08,4.59,flight
Madrid,Barcelona,5296.29,6.85,coach
Madrid,Barcelona,8146.98,4.42,train
Madrid,Barcelona,16916.84,3.59,flight
Madrid,Lisbon,5612.33,6.74,coach
Madrid,Lisbon,8306.95,4.36,train
Madrid,Lisbon,16496.62,3.58,flight
Madrid,Amsterdam,11207.58,21.54,coach
Madrid,Amsterdam,16692.68,12.33,train
Madrid,Amsterdam,23094.29,4.96,flight
Madrid,Brussels,10776.66,19.03,coach
Madrid,Brussels,15290.51,10.98,train
Madrid,Brussels,22472.39,4.73,flight
Madrid,Hamburg,13196.79,25.84,coach
Madrid,Hamburg,18741.80,14.65,train
Madrid,Hamburg,26700.35,5.37,flight
Madrid,Copenhagen,14967.48,30.12,coach
Madrid,Copenhagen,21257.74,16.95,train
Madrid,Copenhagen,28339.54,5.76,flight
Madrid,Stockholm,18196.43,38.12,coach
Madrid,Stockholm,25957.94,21.26,train
Madrid,Stockholm,31472.59,6.51,flight
Madrid,Oslo,17595.71,34.92,coach
Madrid,Oslo,24739.66,19.53,train
Madrid,Oslo,32083.77,6.21,flight
Madrid,Warsaw,16529.02,32.34,coach
Madrid,Warsaw,21394.79,18.14,train
Madrid,Warsaw,28861.31,5.97,flight
Madrid,Budapest,13177.69,26.71,coach
Madrid,Budapest,18965.28,15.12,train
Madrid,Budapest,26314.81,5.45,flight
Madrid,Helsinki,21975.74,43.81,coach
Madrid,Helsinki,27385.28,24.32,train
Madrid,Helsinki,34414.44,7.04,flight
Madrid,Dublin,11118.89,21.13,coach
Madrid,Dublin,15580.17,12.11,train
Madrid,Dublin,23919.34,4.93,flight
Madrid,Lyon,7785.54,12.82,coach
Madrid,Lyon,11966.95,7.64,train
Madrid,Lyon,19869.54,4.15,flight
Madrid,Cologne,11513.29,20.54,coach
Madrid,Cologne,16244.14,11.79,train
Madrid,Cologne,23544.69,4.87,flight
Madrid,Zagreb,11913.78,22.76,coach
Madrid,Zagreb,17114.05,12.98,train
Madrid,Zagreb,24531.86,5.08,flight
Madrid,Athens,14411.93,29.33,coach
Madrid,Athens,21297.53,16.52,train
Madrid,Athens,28668.02,5.69,flight
Madrid,Leipzig,12276.48,24.60,coach
Madrid,Leipzig,18790.52,13.98,train
Madrid,Leipzig,26299.10,5.25,flight
Madrid,Geneva,8682.00,14.25,coach
Madrid,Geneva,12672.30,8.40,train
Madrid,Geneva,19235.91,4.28,flight
Madrid,Kraków,15445.70,29.52,coach
Madrid,Kraków,21592.43,16.63,train
Madrid,Kraków,29184.07,5.71,flight
Madrid,Ljubljana,11598.17,21.52,coach
Madrid,Ljubljana,15587.56,12.32,train
Madrid,Ljubljana,24130.93,4.96,flight
Barcelona,London,9457.38,16.69,coach
Barcelona,London,14127.34,9.72,train
Barcelona,London,22545.55,4.51,flight
Barcelona,Paris,7768.79,12.39,coach
Barcelona,Paris,11422.89,7.40,train
Barcelona,Paris,18353.08,4.11,flight
Barcelona,Berlin,11286.61,21.62,coach
Barcelona,Berlin,16958.84,12.37,train
Barcelona,Berlin,25192.87,4.97,flight
Barcelona,Vienna,10817.22,18.82,coach
Barcelona,Vienna,14805.56,10.86,train
Barcelona,Vienna,23271.91,4.71,flight
Barcelona,Prague,11062.16,19.27,coach
Barcelona,Prague,14726.23,11.11,train
Barcelona,Prague,23108.75,4.75,flight
Barcelona,Munich,8861.67,14.96,coach
Barcelona,Munich,12253.55,8.78,train
Barcelona,Munich,19792.31,4.35,flight
Barcelona,Zürich,7416.40,12.06,coach
Barcelona,Zürich,10614.24,7.23,train
Barcelona,Zürich,18915.92,4.08,flight
Barcelona,Milan,7038.22,10.28,coach
Barcelona,Milan,9808.14,6.26,train
Barcelona,Milan,17419.67,3.91,flight
Barcelona,Rome,7494.44,11.27,coach
Barcelona,Rome,10776.22,6.80,train
Barcelona,Rome,18553.79,4.01,flight
Barcelona,Madrid,5444.23,6.85,coach
Barcelona,Madrid,7956.68,4.42,train
Barcelona,Madrid,16773.73,3.59,flight
Barcelona,Lisbon,7784.67,13.04,coach
Barcelona,Lisbon,11116.05,7.75,train
Barcelona,Lisbon,19123.57,4.17,flight
Barcelona,Amsterdam,9976.07,18.17,coach
Barcelona,Amsterdam,14503.83,10.51,train
Barcelona,Amsterdam,21356.33,4.65,flight
Barcelona,Brussels,9225.63,15.58,coach
Barcelona,Brussels,13319.92,9.12,train
Barcelona,Brussels,21166.26,4.41,flight
Barcelona,Hamburg,11393.86,21.49,coach
Barcelona,Hamburg,15656.50,12.30,train
Barcelona,Hamburg,23635.69,4.96,flight
Barcelona,Copenhagen,13856.69,25.64,coach
Barcelona,Copenhagen,18669.75,14.53,train
Barcelona,Copenhagen,24886.89,5.35,flight
Barcelona,Stockholm,15901.19,33.37,coach
Barcelona,Stockholm,23965.67,18.70,train
Barcelona,Stockholm,29152.97,6.07,flight
Barcelona,Oslo,15942.42,31.18,coach
Barcelona,Oslo,20683.41,17.52,train
Barcelona,Oslo,30253.26,5.86,flight
Barcelona,Warsaw,13052.35,26.53,coach
Barcelona,Warsaw,19415.80,15.02,train
Barcelona,Warsaw,27643.36,5.43,flight
Barcelona,Budapest,10793.98,20.51,coach
Barcelona,Budapest,16213.55,11.78,train
Barcelona,Budapest,24297.53,4.87,flight
Barcelona,Helsinki,18091.53,38.57,coach
Barcelona,Helsinki,25967.28,21.50,train
Barcelona,Helsinki,31932.19,6.55,flight
Barcelona,Dublin,11043.22,21.35,coach
Barcelona,Dublin,16038.16,12.23,train
Barcelona,Dublin,25134.74,4.95,flight
Barcelona,Lyon,5673.93,7.99,coach
Barcelona,Lyon,8964.72,5.03,train
Barcelona,Lyon,16716.47,3.70,flight
Barcelona,Cologne,9285.40,16.37,coach
Barcelona,Cologne,13496.20,9.55,train
Barcelona,Cologne,20421.09,4.48,flight
Barcelona,Zagreb,9813.05,16.49,coach
Barcelona,Zagreb,13290.76,9.61,train
Barcelona,Zagreb,21973.37,4.49,flight
Barcelona,Athens,12325.13,23.56,coach
Barcelona,Athens,17398.47,13.42,train
Barcelona,Athens,26306.48,5.15,flight
Barcelona,Leipzig,10871.31,19.46,coach
Barcelona,Leipzig,14597.08,11.21,train
Barcelona,Leipzig,23437.57,4.77,flight
Barcelona,Geneva,6294.65,9.13,coach
Barcelona,Geneva,9197.44,5.65,train
Barcelona,Geneva,17707.09,3.81,flight
Barcelona,Kraków,12989.13,23.54,coach
Barcelona,Kraków,17213.54,13.41,train
Barcelona,Kraków,24739.78,5.15,flight
Barcelona,Ljubljana,9354.92,15.34,coach
Barcelona,Ljubljana,12170.95,8.99,train
Barcelona,Ljubljana,21583.49,4.38,flight
Lisbon,London,12577.50,22.86,coach
Lisbon,London,17378.96,13.04,train
Lisbon,London,24555.69,5.09,flight
Lisbon,Paris,11604.98,20.64,coach
Lisbon,Paris,15986.47,11.84,train
Lisbon,Paris,22667.76,4.88,flight
Lisbon,Berlin,16025.82,32.58,coach
Lisbon,Berlin,21726.24,18.28,train
Lisbon,Berlin,28565.70,5.99,flight
Lisbon,Vienna,15723.65,31.06,coach
Lisbon,Vienna,21620.63,17.46,train
Lisbon,Vienna,27764.28,5.85,flight
Lisbon,Prague,14845.04,30.95,coach
Lisbon,Prague,21221.14,17.40,train
Lisbon,Prague,28050.04,5.84,flight
Lisbon,Munich,13698.90,26.73,coach
Lisbon,Munich,18597.36,15.13,train
Lisbon,Munich,26535.24,5.45,flight
Lisbon,Zürich,12630.16,23.46,coach
Lisbon,Zürich,17292.64,13.36,train
Lisbon,Zürich,24230.73,5.14,flight
Lisbon,Milan,12225.02,22.42,coach
Lisbon,Milan,17519.89,12.80,train
Lisbon,Milan,24874.98,5.05,flight
Lisbon,Rome,12789.36,23.59,coach
Lisbon,Rome,17677.18,13.43,train
Lisbon,Rome,25875.03,5.16,flight
Lisbon,Madrid,5513.35,6.74,coach
Lisbon,Madrid,8313.56,4.36,train
Lisbon,Madrid,16608.27,3.58,flight
Lisbon,Barcelona,7920.79,13.04,coach
Lisbon,Barcelona,12074.65,7.75,train
Lisbon,Barcelona,19696.91,4.17,flight
Lisbon,Amsterdam,13114.54,26.67,coach
Lisbon,Amsterdam,19187.98,15.09,train
Lisbon,Amsterdam,27171.79,5.44,flight
Lisbon,Brussels,12811.18,24.30,coach
Lisbon,Brussels,17458.14,13.81,train
Lisbon,Brussels,26302.58,5.22,flight
Lisbon,Hamburg,15640.55,31.40,coach
Lisbon,Hamburg,22567.63,17.64,train
Lisbon,Hamburg,27930.31,5.88,flight
Lisbon,Copenhagen,17138.59,35.70,coach
Lisbon,Copenhagen,23314.59,19.95,train
Lisbon,Copenhagen,30943.65,6.29,flight
Lisbon,Stockholm,21394.51,43.76,coach
Lisbon,Stockholm,29350.42,24.30,train
Lisbon,Stockholm,34079.77,7.04,flight
Lisbon,Oslo,19411.77,40.01,coach
Lisbon,Oslo,27609.61,22.27,train
Lisbon,Oslo,35331.80,6.69,flight
Lisbon,Warsaw,17966.88,38.49,coach
Lisbon,Warsaw,25421.14,21.46,train
Lisbon,Warsaw,34536.85,6.55,flight
Lisbon,Budapest,16582.74,32.96,coach
Lisbon,Budapest,22159.12,18.48,train
Lisbon,Budapest,30424.26,6.03,flight
Lisbon,Helsinki,23740.73,49.69,coach
Lisbon,Helsinki,33471.63,27.49,train
Lisbon,Helsinki,38656.75,7.59,flight
Lisbon,Dublin,13079.59,23.83,coach
Lisbon,Dublin,17913.35,13.56,train
Lisbon,Dublin,24227.43,5.18,flight
Lisbon,Lyon,10397.07,18.85,coach
Lisbon,Lyon,14521.22,10.88,train
Lisbon,Lyon,23407.92,4.71,flight
Lisbon,Cologne,13541.58,26.12,coach
Lisbon,Cologne,17904.04,14.79,train
Lisbon,Cologne,26334.85,5.39,flight
Lisbon,Zagreb,14523.90,28.99,coach
Lisbon,Zagreb,20977.43,16.34,train
Lisbon,Zagreb,28177.29,5.66,flight
Lisbon,Athens,17155.31,34.72,coach
Lisbon,Athens,24625.67,19.43,train
Lisbon,Athens,32359.31,6.19,flight
Lisbon,Leipzig,15178.13,30.53,coach
Lisbon,Leipzig,22203.21,17.17,train
Lisbon,Leipzig,28071.65,5.80,flight
Lisbon,Geneva,11542.53,20.32,coach
Lisbon,Geneva,15775.82,11.67,train
Lisbon,Geneva,23030.19,4.85,flight
Lisbon,Kraków,18298.94,35.73,coach
Lisbon,Kraków,24575.67,19.97,train
Lisbon,Kraków,31760.98,6.29,flight
Lisbon,Ljubljana,13769.12,27.77,coach
Lisbon,Ljubljana,20238.34,15.68,train
Lisbon,Ljubljana,26478.43,5.54,flight
Amsterdam,London,5257.81,5.91,coach
Amsterdam,London,7685.01,3.91,train
Amsterdam,London,16095.76,3.50,flight
Amsterdam,Paris,5120.15,6.63,coach
Amsterdam,Paris,7542.91,4.30,train
Amsterdam,Paris,16224.38,3.57,flight
Amsterdam,Berlin,6660.07,9.37,coach
Amsterdam,Berlin,9771.95,5.77,train
Amsterdam,Berlin,18482.37,3.83,flight
Amsterdam,Vienna,8957.35,14.22,coach
Amsterdam,Vienna,11822.47,8.39,train
Amsterdam,Vienna,19966.14,4.28,flight
Amsterdam,Prague,7594.23,11.06,coach
Amsterdam,Prague,10850.25,6.68,train
Amsterdam,Prague,18021.27,3.99,flight
Amsterdam,Munich,7223.12,10.26,coach
Amsterdam,Munich,10222.74,6.26,train
Amsterdam,Munich,17890.56,3.91,flight
Amsterdam,Zürich,6390.00,9.27,coach
Amsterdam,Zürich,8954.69,5.72,train
Amsterdam,Zürich,18187.06,3.82,flight
Amsterdam,Milan,7871.36,12.32,coach
Amsterdam,Milan,11425.47,7.37,train
Amsterdam,Milan,19159.98,4.10,flight
Amsterdam,Rome,10304.03,18.94,coach
Amsterdam,Rome,14635.21,10.93,train
Amsterdam,Rome,23285.78,4.72,flight
Amsterdam,Madrid,12147.54,21.54,coach
Amsterdam,Madrid,15750.89,12.33,train
Amsterdam,Madrid,24219.37,4.96,flight
Amsterdam,Barcelona,10532.63,18.17,coach
Amsterdam,Barcelona,14886.48,10.51,train
Amsterdam,Barcelona,21202.47,4.65,flight
Amsterdam,Lisbon,13440.09,26.67,coach
Amsterdam,Lisbon,19332.53,15.09,train
Amsterdam,Lisbon,26090.32,5.44,flight
Amsterdam,Brussels,4012.35,3.09,coach
Amsterdam,Brussels,5848.22,2.39,train
Amsterdam,Brussels,14538.44,3.24,flight
Amsterdam,Hamburg,5077.59,6.15,coach
Amsterdam,Hamburg,7324.91,4.04,train
Amsterdam,Hamburg,15660.15,3.53,flight
Amsterdam,Copenhagen,6750.39,10.08,coach
Amsterdam,Copenhagen,10089.39,6.16,train
Amsterdam,Copenhagen,17356.91,3.89,flight
Amsterdam,Stockholm,10032.44,18.08,coach
Amsterdam,Stockholm,14174.05,10.47,train
Amsterdam,Stockholm,21952.05,4.64,flight
Amsterdam,Oslo,8044.48,13.89,coach
Amsterdam,Oslo,11817.24,8.21,train
Amsterdam,Oslo,20621.79,4.25,flight
Amsterdam,Warsaw,9976.08,17.29,coach
Amsterdam,Warsaw,13700.37,10.04,train
Amsterdam,Warsaw,22184.73,4.57,flight
Amsterdam,Budapest,9988.82,17.13,coach
Amsterdam,Budapest,14046.51,9.96,train
Amsterdam,Budapest,22309.13,4.55,flight
Amsterdam,Helsinki,12895.78,24.75,coach
Amsterdam,Helsinki,18148.85,14.06,train
Amsterdam,Helsinki,25252.68,5.26,flight
Amsterdam,Dublin,7390.61,12.27,coach
Amsterdam,Dublin,10925.80,7.34,train
Amsterdam,Dublin,19502.50,4.10,flight
Amsterdam,Lyon,7021.23,10.97,coach
Amsterdam,Lyon,10739.80,6.64,train
Amsterdam,Lyon,17705.22,3.98,flight
Amsterdam,Cologne,4298.56,3.73,coach
Amsterdam,Cologne,6065.22,2.74,train
Amsterdam,Cologne,15309.78,3.30,flight
Amsterdam,Zagreb,9251.84,16.11,coach
Amsterdam,Zagreb,13426.32,9.40,train
Amsterdam,Zagreb,21109.75,4.46,flight
Amsterdam,Athens,16045.00,30.60,coach
Amsterdam,Athens,21645.72,17.21,train
Amsterdam,Athens,27614.69,5.81,flight
Amsterdam,Leipzig,6304.56,8.51,coach
Amsterdam,Leipzig,9384.84,5.31,train
Amsterdam,Leipzig,17832.81,3.75,flight
Amsterdam,Geneva,7130.35,10.41,coach
Amsterdam,Geneva,10006.34,6.34,train
Amsterdam,Geneva,18648.45,3.93,flight
Amsterdam,Kraków,9243.36,16.56,coach
Amsterdam,Kraków,13572.84,9.65,train
Amsterdam,Kraków,22357.06,4.50,flight
Amsterdam,Ljubljana,8891.44,14.64,coach
Amsterdam,Ljubljana,12508.67,8.62,train
Amsterdam,Ljubljana,20811.98,4.32,flight
Brussels,London,4797.53,5.32,coach
Brussels,London,7161.66,3.60,train
Brussels,London,15438.60,3.45,flight
Brussels,Paris,4203.07,4.16,coach
Brussels,Paris,6439.85,2.97,train
Brussels,Paris,15594.57,3.34,flight
Brussels,Berlin,6746.99,10.27,coach
Brussels,Berlin,9862.83,6.26,train
Brussels,Berlin,18264.00,3.91,flight
Brussels,Vienna,8241.84,13.68,coach
Brussels,Vienna,12138.25,8.09,train
Brussels,Vienna,19541.09,4.23,flight
Brussels,Prague,7227.09,10.99,coach
Brussels,Prague,10577.21,6.65,train
Brussels,Prague,17693.58,3.98,flight
Brussels,Munich,6557.31,9.14,coach
Brussels,Munich,9460.40,5.65,train
Brussels,Munich,17529.33,3.81,flight
Brussels,Zürich,5601.31,7.38,coach
Brussels,Zürich,8740.01,4.71,train
Brussels,Zürich,16906.35,3.64,flight
Brussels,Milan,6854.84,10.28,coach
Brussels,Milan,9747.91,6.27,train
Brussels,Milan,18291.59,3.91,flight
Brussels,Rome,9246.17,16.95,coach
Brussels,Rome,13738.55,9.86,train
Brussels,Rome,21929.88,4.54,flight
Brussels,Madrid,10282.55,19.03,coach
Brussels,Madrid,14330.79,10.98,train
Brussels,Madrid,22916.35,4.73,flight
Brussels,Barcelona,9117.34,15.58,coach
Brussels,Barcelona,13181.71,9.12,train
Brussels,Barcelona,20218.35,4.41,flight
Brussels,Lisbon,13245.95,24.30,coach
Brussels,Lisbon,17951.13,13.81,train
Brussels,Lisbon,26653.14,5.22,flight
Brussels,Amsterdam,4034.83,3.09,coach
Brussels,Amsterdam,6044.38,2.39,train
Brussels,Amsterdam,14225.38,3.24,flight
Brussels,Hamburg,6017.20,7.84,coach
Brussels,Hamburg,8684.28,4.95,train
Brussels,Hamburg,16010.22,3.68,flight
Brussels,Copenhagen,7616.13,12.05,coach
Brussels,Copenhagen,11239.82,7.22,train
Brussels,Copenhagen,18676.04,4.08,flight
Brussels,Stockholm,10918.24,20.14,coach
Brussels,Stockholm,15939.50,11.58,train
Brussels,Stockholm,24151.57,4.83,flight
Brussels,Oslo,9894.16,16.40,coach
Brussels,Oslo,13031.26,9.56,train
Brussels,Oslo,21647.98,4.48,flight
Brussels,Warsaw,9715.70,17.95,coach
Brussels,Warsaw,14020.69,10.40,train
Brussels,Warsaw,22688.02,4.63,flight
Brussels,Budapest,9627.30,16.60,coach
Brussels,Budapest,14185.33,9.67,train
Brussels,Budapest,21128.67,4.50,flight
Brussels,Helsinki,14403.91,26.56,coach
Brussels,Helsinki,19277.55,15.03,train
Brussels,Helsinki,25828.83,5.43,flight
Brussels,Dublin,8049.30,12.34,coach
Brussels,Dublin,10805.52,7.38,train
Brussels,Dublin,18836.29,4.11,flight
Brussels,Lyon,6172.73,8.44,coach
Brussels,Lyon,9212.57,5.28,train
Brussels,Lyon,17287.55,3.74,flight
Brussels,Cologne,4043.89,3.22,coach
Brussels,Cologne,6067.68,2.46,train
Brussels,Cologne,14922.88,3.25,flight
Brussels,Zagreb,9302.61,14.96,coach
Brussels,Zagreb,12205.56,8.79,train
Brussels,Zagreb,19927.99,4.35,flight
Brussels,Athens,14663.84,29.08,coach
Brussels,Athens,21475.40,16.39,train
Brussels,Athens,28942.12,5.67,flight
Brussels,Leipzig,6009.37,8.88,coach
Brussels,Leipzig,9136.11,5.51,train
Brussels,Leipzig,16896.83,3.78,flight
Brussels,Geneva,5734.01,8.01,coach
Brussels,Geneva,9109.17,5.04,train
Brussels,Geneva,16444.67,3.70,flight
Brussels,Kraków,9358.13,16.70,coach
Brussels,Kraków,13201.09,9.72,train
Brussels,Kraków,20941.72,4.51,flight
Brussels,Ljubljana,8283.78,13.40,coach
Brussels,Ljubljana,11575.68,7.95,train
Brussels,Ljubljana,20252.83,4.20,flight
Hamburg,London,7559.79,11.55,coach
Hamburg,London,10722.27,6.95,train
Hamburg,London,18161.58,4.03,flight
Hamburg,Paris,7366.79,11.38,coach
Hamburg,Paris,10318.03,6.86,train
Hamburg,Paris,19627.30,4.02,flight
Hamburg,Berlin,4638.02,4.45,coach
Hamburg,Berlin,6579.39,3.13,train
Hamburg,Berlin,15595.22,3.37,flight
Hamburg,Vienna,7136.57,11.36,coach
Hamburg,Vienna,10801.74,6.85,train
Hamburg,Vienna,18331.05,4.01,flight
Hamburg,Prague,5964.72,7.70,coach
Hamburg,Prague,8956.46,4.88,train
Hamburg,Prague,17424.97,3.67,flight
Hamburg,Munich,6247.10,9.38,coach
Hamburg,Munich,9667.62,5.78,train
Hamburg,Munich,18060.66,3.83,flight
Hamburg,Zürich,6685.67,10.46,coach
Hamburg,Zürich,9991.26,6.36,train
Hamburg,Zürich,18859.57,3.93,flight
Hamburg,Milan,8023.15,13.37,coach
Hamburg,Milan,12269.49,7.93,train
Hamburg,Milan,20098.31,4.20,flight
Hamburg,Rome,10376.93,19.24,coach
Hamburg,Rome,14556.67,11.09,train
Hamburg,Rome,22787.04,4.75,flight
Hamburg,Madrid,13914.50,25.84,coach
Hamburg,Madrid,18294.96,14.65,train
Hamburg,Madrid,26765.71,5.37,flight
Hamburg,Barcelona,11096.89,21.49,coach
Hamburg,Barcelona,15879.34,12.30,train
Hamburg,Barcelona,23227.44,4.96,flight
Hamburg,Lisbon,15581.19,31.40,coach
Hamburg,Lisbon,21525.09,17.64,train
Hamburg,Lisbon,29784.06,5.88,flight
Hamburg,Amsterdam,4993.09,6.15,coach
Hamburg,Amsterdam,7571.84,4.04,train
Hamburg,Amsterdam,15450.19,3.53,flight
Hamburg,Brussels,6055.63,7.84,coach
Hamburg,Brussels,8678.85,4.95,train
Hamburg,Brussels,17607.35,3.68,flight
Hamburg,Copenhagen,4543.26,4.79,coach
Hamburg,Copenhagen,6729.94,3.31,train
Hamburg,Copenhagen,14605.71,3.40,flight
Hamburg,Stockholm,8162.13,12.87,coach
Hamburg,Stockholm,11135.50,7.66,train
Hamburg,Stockholm,19447.98,4.15,flight
Hamburg,Oslo,7036.55,10.52,coach
Hamburg,Oslo,10046.85,6.40,train
Hamburg,Oslo,19127.63,3.94,flight
Hamburg,Warsaw,7967.32,12.18,coach
Hamburg,Warsaw,10538.67,7.29,train
Hamburg,Warsaw,19236.24,4.09,flight
Hamburg,Budapest,8716.89,13.98,coach
Hamburg,Budapest,12584.70,8.26,train
Hamburg,Budapest,19599.34,4.26,flight
Hamburg,Helsinki,10579.57,19.23,coach
Hamburg,Helsinki,14454.23,11.09,train
Hamburg,Helsinki,23269.50,4.75,flight
Hamburg,Dublin,9760.76,17.51,coach
Hamburg,Dublin,13646.10,10.16,train
Hamburg,Dublin,20873.94,4.59,flight
Hamburg,Lyon,8214.58,14.01,coach
Hamburg,Lyon,12628.02,8.27,train
Hamburg,Lyon,19843.13,4.26,flight
Hamburg,Cologne,4793.47,5.80,coach
Hamburg,Cologne,7712.13,3.86,train
Hamburg,Cologne,16122.12,3.49,flight
Hamburg,Zagreb,9035.71,14.36,coach
Hamburg,Zagreb,12829.89,8.46,train
Hamburg,Zagreb,21032.50,4.29,flight
Hamburg,Athens,15229.20,29.07,coach
Hamburg,Athens,20990.39,16.38,train
Hamburg,Athens,27863.93,5.67,flight
Hamburg,Leipzig,4672.24,4.92,coach
Hamburg,Leipzig,6843.77,3.38,train
Hamburg,Leipzig,15636.97,3.41,flight
Hamburg,Geneva,7800.71,12.92,coach
Hamburg,Geneva,11524.60,7.69,train
Hamburg,Geneva,19525.95,4.16,flight
Hamburg,Kraków,7608.39,12.22,coach
Hamburg,Kraków,11409.20,7.31,train
Hamburg,Kraków,19856.44,4.09,flight
Hamburg,Ljubljana,8400.79,13.29,coach
Hamburg,Ljubljana,11782.80,7.88,train
Hamburg,Ljubljana,20102.96,4.19,flight
Copenhagen,London,9164.35,15.32,coach
Copenhagen,London,13060.55,8.98,train
Copenhagen,London,21459.14,4.38,flight
Copenhagen,Paris,9033.74,15.65,coach
Copenhagen,Paris,13557.86,9.16,train
Copenhagen,Paris,21998.13,4.41,flight
Copenhagen,Berlin,4877.57,5.64,coach
Copenhagen,Berlin,7019.70,3.77,train
Copenhagen,Berlin,16143.97,3.48,flight
Copenhagen,Vienna,7959.08,13.04,coach
Copenhagen,Vienna,11635.70,7.75,train
Copenhagen,Vienna,20299.86,4.17,flight
Copenhagen,Prague,6391.32,9.58,coach
Copenhagen,Prague,9325.98,5.89,train
Copenhagen,Prague,18532.56,3.85,flight
Copenhagen,Munich,8117.44,12.60,coach
Copenhagen,Munich,10816.19,7.51,train
Copenhagen,Munich,19132.26,4.13,flight
Copenhagen,Zürich,8793.31,14.34,coach
Copenhagen,Zürich,12586.50,8.45,train
Copenhagen,Zürich,21268.16,4.29,flight
Copenhagen,Milan,9765.94,17.06,coach
Copenhagen,Milan,13118.22,9.92,train
Copenhagen,Milan,21897.80,4.55,flight
Copenhagen,Rome,11646.53,22.38,coach
Copenhagen,Rome,17331.15,12.78,train
Copenhagen,Rome,23941.30,5.04,flight
Copenhagen,Madrid,14969.12,30.12,coach
Copenhagen,Madrid,20964.58,16.95,train
Copenhagen,Madrid,29064.22,5.76,flight
Copenhagen,Barcelona,13297.50,25.64,coach
Copenhagen,Barcelona,18159.05,14.53,train
Copenhagen,Barcelona,25497.57,5.35,flight
Copenhagen,Lisbon,17100.34,35.70,coach
Copenhagen,Lisbon,24072.06,19.95,train
Copenhagen,Lisbon,32821.69,6.29,flight
Copenhagen,Amsterdam,6522.68,10.08,coach
Copenhagen,Amsterdam,9492.16,6.16,train
Copenhagen,Amsterdam,17450.76,3.89,flight
Copenhagen,Brussels,7493.04,12.05,coach
Copenhagen,Brussels,10741.45,7.22,train
Copenhagen,Brussels,18877.77,4.08,flight
Copenhagen,Hamburg,4793.40,4.79,coach
Copenhagen,Hamburg,6938.72,3.31,train
Copenhagen,Hamburg,15564.05,3.40,flight
Copenhagen,Stockholm,5974.52,8.59,coach
Copenhagen,Stockholm,9099.79,5.36,train
Copenhagen,Stockholm,16761.85,3.76,flight
Copenhagen,Oslo,5890.41,7.42,coach
Copenhagen,Oslo,8785.00,4.73,train
Copenhagen,Oslo,16783.38,3.65,flight
Copenhagen,Warsaw,7353.01,10.87,coach
Copenhagen,Warsaw,10465.07,6.58,train
Copenhagen,Warsaw,18399.17,3.97,flight
Copenhagen,Budapest,8602.14,15.12,coach
Copenhagen,Budapest,12877.40,8.87,train
Copenhagen,Budapest,21116.14,4.36,flight
Copenhagen,Helsinki,8773.26,15.18,coach
Copenhagen,Helsinki,12654.60,8.90,train
Copenhagen,Helsinki,21204.44,4.37,flight
Copenhagen,Dublin,11415.27,20.57,coach
Copenhagen,Dublin,15061.17,11.81,train
Copenhagen,Dublin,23063.55,4.87,flight
Copenhagen,Lyon,9772.28,18.18,coach
Copenhagen,Lyon,14342.25,10.52,train
Copenhagen,Lyon,21546.39,4.65,flight
Copenhagen,Cologne,6900.00,10.09,coach
Copenhagen,Cologne,10064.60,6.17,train
Copenhagen,Cologne,18571.48,3.90,flight
Copenhagen,Zagreb,9291.57,16.59,coach
Copenhagen,Zagreb,13194.61,9.67,train
Copenhagen,Zagreb,22180.08,4.50,flight
Copenhagen,Athens,15284.61,30.86,coach
Copenhagen,Athens,21152.23,17.35,train
Copenhagen,Athens,30151.85,5.83,flight
Copenhagen,Leipzig,5472.07,7.48,coach
Copenhagen,Leipzig,8054.14,4.76,train
Copenhagen,Leipzig,16022.97,3.65,flight
Copenhagen,Geneva,9583.15,17.02,coach
Copenhagen,Geneva,13451.72,9.89,train
Copenhagen,Geneva,22263.54,4.54,flight
Copenhagen,Kraków,7426.67,12.20,coach
Copenhagen,Kraków,10851.36,7.30,train
Copenhagen,Kraków,19797.36,4.09,flight
Copenhagen,Ljubljana,9210.08,15.85,coach
Copenhagen,Ljubljana,13233.71,9.27,train
Copenhagen,Ljubljana,21918.78,4.43,flight
Stockholm,London,12098.73,23.15,coach
Stockholm,London,16954.99,13.20,train
Stockholm,London,25734.15,5.11,flight
Stockholm,Paris,13184.46,23.74,coach
Stockholm,Paris,17010.70,13.51,train
Stockholm,Paris,24347.50,5.17,flight
Stockholm,Berlin,7940.08,12.34,coach
Stockholm,Berlin,11237.36,7.38,train
Stockholm,Berlin,19072.40,4.11,flight
Stockholm,Vienna,9906.83,18.19,coach
Stockholm,Vienna,14601.30,10.53,train
Stockholm,Vienna,22378.72,4.65,flight
Stockholm,Prague,8689.39,15.59,coach
Stockholm,Prague,12939.75,9.13,train
Stockholm,Prague,19879.55,4.41,flight
Stockholm,Munich,10562.70,19.51,coach
Stockholm,Munich,15119.43,11.24,train
Stockholm,Munich,23752.78,4.77,flight
Stockholm,Zürich,11957.33,21.86,coach
Stockholm,Zürich,16854.79,12.50,train
Stockholm,Zürich,24261.02,4.99,flight
Stockholm,Milan,12904.58,24.27,coach
Stockholm,Milan,17833.65,13.80,train
Stockholm,Milan,24236.93,5.22,flight
Stockholm,Rome,14164.19,28.70,coach
Stockholm,Rome,21020.21,16.19,train
Stockholm,Rome,26651.57,5.63,flight
Stockholm,Madrid,17995.53,38.12,coach
Stockholm,Madrid,25810.06,21.26,train
Stockholm,Madrid,33342.73,6.51,flight
Stockholm,Barcelona,16783.29,33.37,coach
Stockholm,Barcelona,21822.78,18.70,train
Stockholm,Barcelona,30225.29,6.07,flight
Stockholm,Lisbon,21741.91,43.76,coach
Stockholm,Lisbon,29786.70,24.30,train
Stockholm,Lisbon,36003.88,7.04,flight
Stockholm,Amsterdam,9775.71,18.08,coach
Stockholm,Amsterdam,14203.70,10.47,train
Stockholm,Amsterdam,22408.68,4.64,flight
Stockholm,Brussels,11275.40,20.14,coach
Stockholm,Brussels,15002.97,11.58,train
Stockholm,Brussels,23047.41,4.83,flight
Stockholm,Hamburg,7790.13,12.87,coach
Stockholm,Hamburg,11745.67,7.66,train
Stockholm,Hamburg,20055.61,4.15,flight
Stockholm,Copenhagen,6391.30,8.59,coach
Stockholm,Copenhagen,9067.02,5.36,train
Stockholm,Copenhagen,17220.01,3.76,flight
Stockholm,Oslo,6000.15,8.17,coach
Stockholm,Oslo,9113.77,5.13,train
Stockholm,Oslo,17082.51,3.72,flight
Stockholm,Warsaw,7798.42,12.16,coach
Stockholm,Warsaw,11083.37,7.28,train
Stockholm,Warsaw,18669.39,4.09,flight
Stockholm,Budapest,10578.67,19.23,coach
Stockholm,Budapest,14632.17,11.09,train
Stockholm,Budapest,22649.42,4.75,flight
Stockholm,Helsinki,5719.03,7.73,coach
Stockholm,Helsinki,8288.65,4.90,train
Stockholm,Helsinki,16023.01,3.68,flight
Stockholm,Dublin,14573.30,27.67,coach
Stockholm,Dublin,20349.08,15.63,train
Stockholm,Dublin,26779.21,5.54,flight
Stockholm,Lyon,13209.06,26.01,coach
Stockholm,Lyon,18129.34,14.73,train
Stockholm,Lyon,26933.18,5.38,flight
Stockholm,Cologne,9964.87,18.15,coach
Stockholm,Cologne,14517.97,10.50,train
Stockholm,Cologne,22772.08,4.65,flight
Stockholm,Zagreb,11518.63,22.02,coach
Stockholm,Zagreb,17202.01,12.59,train
Stockholm,Zagreb,24203.38,5.01,flight
Stockholm,Athens,17614.62,34.78,coach
Stockholm,Athens,24092.86,19.46,train
Stockholm,Athens,29492.87,6.20,flight
Stockholm,Leipzig,8292.02,14.51,coach
Stockholm,Leipzig,12637.20,8.54,train
Stockholm,Leipzig,20089.27,4.31,flight
Stockholm,Geneva,12987.63,24.75,coach
Stockholm,Geneva,17478.55,14.06,train
Stockholm,Geneva,25417.12,5.26,flight
Stockholm,Kraków,9145.68,15.21,coach
Stockholm,Kraków,12439.88,8.92,train
Stockholm,Kraków,20003.78,4.37,flight
Stockholm,Ljubljana,11912.53,21.77,coach
Stockholm,Ljubljana,15648.74,12.45,train
Stockholm,Ljubljana,24534.45,4.98,flight
Oslo,London,10577.88,18.01,coach
Oslo,London,14219.28,10.43,train
Oslo,London,22219.11,4.63,flight
Oslo,Paris,10578.98,20.02,coach
Oslo,Paris,15153.41,11.51,train
Oslo,Paris,22975.46,4.82,flight
Oslo,Berlin,7996.73,12.54,coach
Oslo,Berlin,10752.88,7.48,train
Oslo,Berlin,19145.07,4.12,flight
Oslo,Vienna,11347.23,19.95,coach
Oslo,Vienna,14749.32,11.47,train
Oslo,Vienna,23424.65,4.82,flight
Oslo,Prague,9397.19,16.49,coach
Oslo,Prague,12985.08,9.61,train
Oslo,Prague,20947.49,4.49,flight
Oslo,Munich,10231.91,19.23,coach
Oslo,Munich,15371.22,11.09,train
Oslo,Munich,23108.51,4.75,flight
Oslo,Zürich,10657.23,20.47,coach
Oslo,Zürich,15671.05,11.75,train
Oslo,Zürich,23425.59,4.86,flight
Oslo,Milan,12597.41,23.40,coach
Oslo,Milan,16760.51,13.33,train
Oslo,Milan,24926.69,5.14,flight
Oslo,Rome,14677.17,29.10,coach
Oslo,Rome,19924.02,16.40,train
Oslo,Rome,28728.06,5.67,flight
Oslo,Madrid,17431.69,34.92,coach
Oslo,Madrid,24643.29,19.53,train
Oslo,Madrid,30944.44,6.21,flight
Oslo,Barcelona,16320.87,31.18,coach
Oslo,Barcelona,21581.22,17.52,train
Oslo,Barcelona,28705.36,5.86,flight
Oslo,Lisbon,19578.89,40.01,coach
Oslo,Lisbon,26102.42,22.27,train
Oslo,Lisbon,34111.28,6.69,flight
Oslo,Amsterdam,8511.19,13.89,coach
Oslo,Amsterdam,11893.41,8.21,train
Oslo,Amsterdam,20072.63,4.25,flight
Oslo,Brussels,9731.53,16.40,coach
Oslo,Brussels,12846.92,9.56,train
Oslo,Brussels,21459.66,4.48,flight
Oslo,Hamburg,6672.60,10.52,coach
Oslo,Hamburg,10065.39,6.40,train
Oslo,Hamburg,18177.31,3.94,flight
Oslo,Copenhagen,5751.80,7.42,coach
Oslo,Copenhagen,8791.17,4.73,train
Oslo,Copenhagen,16985.07,3.65,flight
Oslo,Stockholm,6064.66,8.17,coach
Oslo,Stockholm,8415.35,5.13,train
Oslo,Stockholm,16976.67,3.72,flight
Oslo,Warsaw,10059.98,16.69,coach
Oslo,Warsaw,13962.89,9.72,train
Oslo,Warsaw,20520.92,4.51,flight
Oslo,Budapest,12081.29,21.94,coach
Oslo,Budapest,15829.96,12.55,train
Oslo,Budapest,24830.57,5.00,flight
Oslo,Helsinki,9322.37,15.21,coach
Oslo,Helsinki,12810.20,8.92,train
Oslo,Helsinki,21033.73,4.37,flight
Oslo,Dublin,11424.65,21.18,coach
Oslo,Dublin,16877.46,12.13,train
Oslo,Dublin,22964.71,4.93,flight
Oslo,Lyon,13007.23,23.72,coach
Oslo,Lyon,18069.07,13.50,train
Oslo,Lyon,24189.66,5.17,flight
Oslo,Cologne,9317.42,15.31,coach
Oslo,Cologne,12979.60,8.98,train
Oslo,Cologne,21421.19,4.38,flight
Oslo,Zagreb,12119.12,23.51,coach
Oslo,Zagreb,17814.30,13.39,train
Oslo,Zagreb,24042.78,5.15,flight
Oslo,Athens,17612.23,37.74,coach
Oslo,Athens,25205.36,21.05,train
Oslo,Athens,32072.27,6.48,flight
Oslo,Leipzig,8385.22,14.24,coach
Oslo,Leipzig,12688.00,8.40,train
Oslo,Leipzig,19398.79,4.28,flight
Oslo,Geneva,12289.33,22.77,coach
Oslo,Geneva,17243.79,12.99,train
Oslo,Geneva,23745.18,5.08,flight
Oslo,Kraków,10345.89,18.71,coach
Oslo,Kraków,14430.30,10.80,train
Oslo,Kraków,23191.63,4.70,flight
Oslo,Ljubljana,12365.20,22.72,coach
Oslo,Ljubljana,17041.01,12.96,train
Oslo,Ljubljana,25788.05,5.07,flight
Warsaw,London,12013.94,22.53,coach
Warsaw,London,17298.55,12.86,train
Warsaw,London,23614.95,5.06,flight
Warsaw,Paris,10873.04,20.59,coach
Warsaw,Paris,16243.51,11.82,train
Warsaw,Paris,24689.98,4.88,flight
Warsaw,Berlin,5976.89,8.44,coach
Warsaw,Berlin,9028.06,5.28,train
Warsaw,Berlin,16597.48,3.74,flight
Warsaw,Vienna,6016.67,8.45,coach
Warsaw,Vienna,8881.40,5.28,train
Warsaw,Vienna,17159.82,3.74,flight
Warsaw,Prague,6249.70,8.15,coach
Warsaw,Prague,9201.38,5.12,train
Warsaw,Prague,17586.88,3.71,flight
Warsaw,Munich,8020.60,12.26,coach
Warsaw,Munich,10834.40,7.33,train
Warsaw,Munich,20019.45,4.10,flight
Warsaw,Zürich,9106.54,15.60,coach
Warsaw,Zürich,13406.08,9.13,train
Warsaw,Zürich,20279.92,4.41,flight
Warsaw,Milan,9481.73,16.76,coach
Warsaw,Milan,13105.22,9.75,train
Warsaw,Milan,22393.06,4.52,flight
Warsaw,Rome,10507.74,19.08,coach
Warsaw,Rome,14322.56,11.01,train
Warsaw,Rome,21720.10,4.73,flight
Warsaw,Madrid,15932.04,32.34,coach
Warsaw,Madrid,22290.40,18.14,train
Warsaw,Madrid,30226.64,5.97,flight
Warsaw,Barcelona,13395.25,26.53,coach
Warsaw,Barcelona,18828.26,15.02,train
Warsaw,Barcelona,25696.25,5.43,flight
Warsaw,Lisbon,18742.75,38.49,coach
Warsaw,Lisbon,26100.58,21.46,train
Warsaw,Lisbon,33357.33,6.55,flight
Warsaw,Amsterdam,9672.75,17.29,coach
Warsaw,Amsterdam,14317.22,10.04,train
Warsaw,Amsterdam,22485.01,4.57,flight
Warsaw,Brussels,10269.55,17.95,coach
Warsaw,Brussels,14549.08,10.40,train
Warsaw,Brussels,22733.64,4.63,flight
Warsaw,Hamburg,7531.30,12.18,coach
Warsaw,Hamburg,11244.06,7.29,train
Warsaw,Hamburg,19338.55,4.09,flight
Warsaw,Copenhagen,6858.40,10.87,coach
Warsaw,Copenhagen,9975.89,6.58,train
Warsaw,Copenhagen,18766.88,3.97,flight
Warsaw,Stockholm,7972.55,12.16,coach
Warsaw,Stockholm,11473.26,7.28,train
Warsaw,Stockholm,19933.02,4.09,flight
Warsaw,Oslo,10080.05,16.69,coach
Warsaw,Oslo,14115.28,9.72,train
Warsaw,Oslo,21095.06,4.51,flight
Warsaw,Budapest,5838.91,8.24,coach
Warsaw,Budapest,8831.12,5.17,train
Warsaw,Budapest,16851.29,3.72,flight
Warsaw,Helsinki,8310.86,13.82,coach
Warsaw,Helsinki,11565.14,8.17,train
Warsaw,Helsinki,19221.54,4.24,flight
Warsaw,Dublin,15247.05,29.02,coach
Warsaw,Dublin,21373.57,16.36,train
Warsaw,Dublin,29137.34,5.66,flight
Warsaw,Lyon,10576.73,20.21,coach
Warsaw,Lyon,15925.63,11.61,train
Warsaw,Lyon,23277.55,4.84,flight
Warsaw,Cologne,8787.36,15.24,coach
Warsaw,Cologne,12281.70,8.94,train
Warsaw,Cologne,20089.60,4.38,flight
Warsaw,Zagreb,7435.63,11.91,coach
Warsaw,Zagreb,10647.07,7.14,train
Warsaw,Zagreb,18846.92,4.06,flight
Warsaw,Athens,12259.82,23.19,coach
Warsaw,Athens,17809.58,13.22,train
Warsaw,Athens,25789.22,5.12,flight
Warsaw,Leipzig,6341.42,9.58,coach
Warsaw,Leipzig,9230.65,5.89,train
Warsaw,Leipzig,17066.57,3.85,flight
Warsaw,Geneva,10867.28,18.72,coach
Warsaw,Geneva,15325.38,10.81,train
Warsaw,Geneva,22112.31,4.70,flight
Warsaw,Kraków,4152.03,4.02,coach
Warsaw,Kraków,6292.49,2.90,train
Warsaw,Kraków,15210.48,3.33,flight
Warsaw,Ljubljana,7818.49,12.31,coach
Warsaw,Ljubljana,10863.45,7.36,train
Warsaw,Ljubljana,18895.09,4.10,flight
Budapest,London,12157.43,21.40,coach
Budapest,London,16066.10,12.26,train
Budapest,London,22805.04,4.95,flight
Budapest,Paris,9666.05,17.95,coach
Budapest,Paris,13748.25,10.40,train
Budapest,Paris,22158.25,4.63,flight
Budapest,Berlin,6630.11,10.35,coach
Budapest,Berlin,9921.15,6.30,train
Budapest,Berlin,17675.94,3.92,flight
Budapest,Vienna,4128.23,3.43,coach
Budapest,Vienna,6206.93,2.58,train
Budapest,Vienna,14306.88,3.27,flight
Budapest,Prague,5567.57,6.83,coach
Budapest,Prague,8103.93,4.41,train
Budapest,Prague,16935.82,3.59,flight
Budapest,Munich,5917.77,8.28,coach
Budapest,Munich,8421.40,5.19,train
Budapest,Munich,16378.93,3.73,flight
Budapest,Zürich,7505.89,11.45,coach
Budapest,Zürich,10904.74,6.90,train
Budapest,Zürich,19217.83,4.02,flight
Budapest,Milan,7544.81,11.20,coach
Budapest,Milan,10827.46,6.76,train
Budapest,Milan,19031.49,4.00,flight
Budapest,Rome,7294.20,11.67,coach
Budapest,Rome,10934.15,7.02,train
Budapest,Rome,19579.23,4.04,flight
Budapest,Madrid,13606.70,26.71,coach
Budapest,Madrid,20110.92,15.12,train
Budapest,Madrid,25806.49,5.45,flight
Budapest,Barcelona,11680.48,20.51,coach
Budapest,Barcelona,16040.28,11.78,train
Budapest,Barcelona,23842.50,4.87,flight
Budapest,Lisbon,16923.21,32.96,coach
Budapest,Lisbon,23501.69,18.48,train
Budapest,Lisbon,28580.01,6.03,flight
Budapest,Amsterdam,9947.89,17.13,coach
Budapest,Amsterdam,13754.04,9.96,train
Budapest,Amsterdam,21505.04,4.55,flight
Budapest,Brussels,9956.37,16.60,coach
Budapest,Brussels,13716.09,9.67,train
Budapest,Brussels,21060.26,4.50,flight
Budapest,Hamburg,8214.95,13.98,coach
Budapest,Hamburg,11958.16,8.26,train
Budapest,Hamburg,19271.11,4.26,flight
Budapest,Copenhagen,8706.76,15.12,coach
Budapest,Copenhagen,12390.14,8.87,train
Budapest,Copenhagen,20138.87,4.36,flight
Budapest,Stockholm,10245.95,19.23,coach
Budapest,Stockholm,14329.52,11.09,train
Budapest,Stockholm,23503.55,4.75,flight
Budapest,Oslo,11831.79,21.94,coach
Budapest,Oslo,17251.24,12.55,train
Budapest,Oslo,24712.28,5.00,flight
Budapest,Warsaw,5939.60,8.24,coach
Budapest,Warsaw,8790.69,5.17,train
Budapest,Warsaw,16418.49,3.72,flight
Budapest,Helsinki,12074.73,21.56,coach
Budapest,Helsinki,15812.95,12.34,train
Budapest,Helsinki,24470.77,4.97,flight
Budapest,Dublin,15222.32,28.44,coach
Budapest,Dublin,20004.08,16.05,train
Budapest,Dublin,28390.75,5.61,flight
Budapest,Lyon,9291.11,15.55,coach
Budapest,Lyon,13570.36,9.10,train
Budapest,Lyon,21386.81,4.40,flight
Budapest,Cologne,8537.73,14.13,coach
Budapest,Cologne,12677.43,8.34,train
Budapest,Cologne,20573.77,4.27,flight
Budapest,Zagreb,4705.73,4.63,coach
Budapest,Zagreb,6931.31,3.22,train
Budapest,Zagreb,14586.89,3.39,flight
Budapest,Athens,9382.40,16.34,coach
Budapest,Athens,13891.82,9.53,train
Budapest,Athens,21716.27,4.48,flight
Budapest,Leipzig,6490.75,9.65,coach
Budapest,Leipzig,9931.54,5.93,train
Budapest,Leipzig,18115.29,3.85,flight
Budapest,Geneva,8496.96,14.11,coach
Budapest,Geneva,12719.13,8.33,train
Budapest,Geneva,20896.49,4.27,flight
Budapest,Kraków,4425.17,4.73,coach
Budapest,Kraków,7090.23,3.28,train
Budapest,Kraków,15481.11,3.39,flight
Budapest,Ljubljana,5195.20,5.69,coach
Budapest,Ljubljana,7601.06,3.80,train
Budapest,Ljubljana,15312.35,3.48,flight
Helsinki,London,15763.95,30.00,coach
Helsinki,London,20620.71,16.88,train
Helsinki,London,27881.58,5.75,flight
Helsinki,Paris,14648.97,30.02,coach
Helsinki,Paris,20150.77,16.90,train
Helsinki,Paris,28455.34,5.76,flight
Helsinki,Berlin,10438.46,17.61,coach
Helsinki,Berlin,14360.28,10.22,train
Helsinki,Berlin,21157.69,4.60,flight
Helsinki,Vienna,11458.60,21.49,coach
Helsinki,Vienna,15744.99,12.30,train
Helsinki,Vienna,24792.59,4.96,flight
Helsinki,Prague,11205.55,19.90,coach
Helsinki,Prague,14840.79,11.45,train
Helsinki,Prague,23865.08,4.81,flight
Helsinki,Munich,12114.15,24.18,coach
Helsinki,Munich,17059.15,13.75,train
Helsinki,Munich,25924.24,5.21,flight
Helsinki,Zürich,13380.33,27.04,coach
Helsinki,Zürich,19171.24,15.29,train
Helsinki,Zürich,26060.30,5.48,flight
Helsinki,Milan,15328.05,28.99,coach
Helsinki,Milan,21469.67,16.34,train
Helsinki,Milan,28009.05,5.66,flight
Helsinki,Rome,15664.36,32.27,coach
Helsinki,Rome,22837.25,18.11,train
Helsinki,Rome,29730.10,5.97,flight
Helsinki,Madrid,21954.18,43.81,coach
Helsinki,Madrid,29888.48,24.32,train
Helsinki,Madrid,37085.53,7.04,flight
Helsinki,Barcelona,18827.98,38.57,coach
Helsinki,Barcelona,27025.89,21.50,train
Helsinki,Barcelona,34373.28,6.55,flight
Helsinki,Lisbon,24398.07,49.69,coach
Helsinki,Lisbon,32952.80,27.49,train
Helsinki,Lisbon,38407.15,7.59,flight
Helsinki,Amsterdam,13538.22,24.75,coach
Helsinki,Amsterdam,17302.83,14.06,train
Helsinki,Amsterdam,26004.22,5.26,flight
Helsinki,Brussels,13174.61,26.56,coach
Helsinki,Brussels,20012.74,15.03,train
Helsinki,Brussels,26554.42,5.43,flight
Helsinki,Hamburg,11111.93,19.23,coach
Helsinki,Hamburg,14947.57,11.09,train
Helsinki,Hamburg,21801.38,4.75,flight
Helsinki,Copenhagen,9328.16,15.18,coach
Helsinki,Copenhagen,12865.33,8.90,train
Helsinki,Copenhagen,21081.26,4.37,flight
Helsinki,Stockholm,5784.35,7.73,coach
Helsinki,Stockholm,8178.09,4.90,train
Helsinki,Stockholm,16235.52,3.68,flight
Helsinki,Oslo,8654.03,15.21,coach
Helsinki,Oslo,12800.81,8.92,train
Helsinki,Oslo,19782.49,4.37,flight
Helsinki,Warsaw,8534.74,13.82,coach
Helsinki,Warsaw,11529.19,8.17,train
Helsinki,Warsaw,20027.68,4.24,flight
Helsinki,Budapest,11340.87,21.56,coach
Helsinki,Budapest,17089.31,12.34,train
Helsinki,Budapest,23341.66,4.97,flight
Helsinki,Dublin,17264.30,34.83,coach
Helsinki,Dublin,23903.06,19.48,train
Helsinki,Dublin,30315.19,6.20,flight
Helsinki,Lyon,16287.97,31.50,coach
Helsinki,Lyon,22550.56,17.69,train
Helsinki,Lyon,29222.71,5.89,flight
Helsinki,Cologne,12515.68,24.29,coach
Helsinki,Cologne,17702.22,13.81,train
Helsinki,Cologne,26039.08,5.22,flight
Helsinki,Zagreb,13716.36,25.15,coach
Helsinki,Zagreb,18240.73,14.27,train
Helsinki,Zagreb,25188.96,5.30,flight
Helsinki,Athens,18023.81,35.73,coach
Helsinki,Athens,23258.01,19.97,train
Helsinki,Athens,32700.34,6.29,flight
Helsinki,Leipzig,11169.47,19.71,coach
Helsinki,Leipzig,15315.68,11.34,train
Helsinki,Leipzig,23276.32,4.79,flight
Helsinki,Geneva,15764.79,30.12,coach
Helsinki,Geneva,20877.50,16.95,train
Helsinki,Geneva,27401.01,5.76,flight
Helsinki,Kraków,9894.55,17.34,coach
Helsinki,Kraków,13821.14,10.07,train
Helsinki,Kraków,21081.55,4.57,flight
Helsinki,Ljubljana,13413.29,25.35,coach
Helsinki,Ljubljana,17859.00,14.38,train
Helsinki,Ljubljana,26948.28,5.32,flight
Dublin,London,5511.92,7.57,coach
Dublin,London,8423.80,4.81,train
Dublin,London,17357.94,3.66,flight
Dublin,Paris,7573.25,11.95,coach
Dublin,Paris,10563.40,7.16,train
Dublin,Paris,19810.18,4.07,flight
Dublin,Berlin,11025.45,21.08,coach
Dublin,Berlin,15268.21,12.08,train
Dublin,Berlin,24142.83,4.92,flight
Dublin,Vienna,13953.49,25.52,coach
Dublin,Vienna,18421.03,14.47,train
Dublin,Vienna,26140.63,5.33,flight
Dublin,Prague,11818.81,22.68,coach
Dublin,Prague,16665.21,12.94,train
Dublin,Prague,23799.32,5.07,flight
Dublin,Munich,11262.27,20.91,coach
Dublin,Munich,16137.94,11.99,train
Dublin,Munich,23377.74,4.90,flight
Dublin,Zürich,9949.36,18.55,coach
Dublin,Zürich,14668.63,10.72,train
Dublin,Zürich,21460.15,4.68,flight
Dublin,Milan,11318.27,20.85,coach
Dublin,Milan,16613.31,11.96,train
Dublin,Milan,22583.52,4.90,flight
Dublin,Rome,14376.21,27.17,coach
Dublin,Rome,19485.51,15.36,train
Dublin,Rome,27996.39,5.49,flight
Dublin,Madrid,11111.24,21.13,coach
Dublin,Madrid,16643.99,12.11,train
Dublin,Madrid,24685.36,4.93,flight
Dublin,Barcelona,11801.81,21.35,coach
Dublin,Barcelona,16654.40,12.23,train
Dublin,Barcelona,23669.83,4.95,flight
Dublin,Lisbon,13053.44,23.83,coach
Dublin,Lisbon,17563.19,13.56,train
Dublin,Lisbon,24644.58,5.18,flight
Dublin,Amsterdam,7637.83,12.27,coach
Dublin,Amsterdam,10803.05,7.34,train
Dublin,Amsterdam,19282.78,4.10,flight
Dublin,Brussels,7776.01,12.34,coach
Dublin,Brussels,10891.28,7.38,train
Dublin,Brussels,18387.66,4.11,flight
Dublin,Hamburg,9502.54,17.51,coach
Dublin,Hamburg,13665.80,10.16,train
Dublin,Hamburg,22060.85,4.59,flight
Dublin,Copenhagen,10990.67,20.57,coach
Dublin,Copenhagen,15610.25,11.81,train
Dublin,Copenhagen,24535.19,4.87,flight
Dublin,Stockholm,13585.33,27.67,coach
Dublin,Stockholm,20180.55,15.63,train
Dublin,Stockholm,27007.25,5.54,flight
Dublin,Oslo,11578.94,21.18,coach
Dublin,Oslo,16374.78,12.13,train
Dublin,Oslo,24072.68,4.93,flight
Dublin,Warsaw,14160.63,29.02,coach
Dublin,Warsaw,20639.22,16.36,train
Dublin,Warsaw,27872.20,5.66,flight
Dublin,Budapest,14672.75,28.44,coach
Dublin,Budapest,19165.85,16.05,train
Dublin,Budapest,27226.26,5.61,flight
Dublin,Helsinki,16395.74,34.83,coach
Dublin,Helsinki,22970.45,19.48,train
Dublin,Helsinki,32527.73,6.20,flight
Dublin,Lyon,9487.96,17.10,coach
Dublin,Lyon,13398.94,9.94,train
Dublin,Lyon,22440.65,4.55,flight
Dublin,Cologne,8443.98,14.88,coach
Dublin,Cologne,12512.39,8.74,train
Dublin,Cologne,21336.61,4.34,flight
Dublin,Zagreb,14426.01,26.62,coach
Dublin,Zagreb,18715.88,15.06,train
Dublin,Zagreb,27896.68,5.44,flight
Dublin,Athens,18601.44,40.09,coach
Dublin,Athens,27855.24,22.32,train
Dublin,Athens,33469.23,6.70,flight
Dublin,Leipzig,11606.23,20.26,coach
Dublin,Leipzig,16322.64,11.64,train
Dublin,Leipzig,22327.29,4.84,flight
Dublin,Geneva,10223.35,17.65,coach
Dublin,Geneva,14205.53,10.23,train
Dublin,Geneva,21059.41,4.60,flight
Dublin,Kraków,14953.52,28.29,coach
Dublin,Kraków,21059.46,15.96,train
Dublin,Kraków,28556.87,5.59,flight
Dublin,Ljubljana,12884.18,25.01,coach
Dublin,Ljubljana,17597.60,14.20,train
Dublin,Ljubljana,25730.94,5.29,flight
Lyon,London,6894.06,10.88,coach
Lyon,London,10088.55,6.59,train
Lyon,London,17654.76,3.97,flight
Lyon,Paris,5040.33,6.02,coach
Lyon,Paris,7954.79,3.97,train
Lyon,Paris,16160.26,3.51,flight
Lyon,Berlin,8764.05,14.40,coach
Lyon,Berlin,12233.55,8.49,train
Lyon,Berlin,20044.28,4.30,flight
Lyon,Vienna,8196.24,13.18,coach
Lyon,Vienna,11147.86,7.83,train
Lyon,Vienna,20336.29,4.18,flight
Lyon,Prague,7666.62,12.61,coach
Lyon,Prague,11223.48,7.52,train
Lyon,Prague,19508.17,4.13,flight
Lyon,Munich,6226.65,8.47,coach
Lyon,Munich,8855.84,5.29,train
Lyon,Munich,16865.44,3.74,flight
Lyon,Zürich,4866.20,5.12,coach
Lyon,Zürich,7174.85,3.49,train
Lyon,Zürich,16104.23,3.43,flight
Lyon,Milan,4804.56,5.11,coach
Lyon,Milan,7259.46,3.48,train
Lyon,Milan,16043.73,3.43,flight
Lyon,Rome,7254.48,10.64,coach
Lyon,Rome,10314.08,6.46,train
Lyon,Rome,18133.77,3.95,flight
Lyon,Madrid,8035.53,12.82,coach
Lyon,Madrid,11219.75,7.64,train
Lyon,Madrid,18762.81,4.15,flight
Lyon,Barcelona,6142.74,7.99,coach
Lyon,Barcelona,8393.01,5.03,train
Lyon,Barcelona,17262.63,3.70,flight
Lyon,Lisbon,10878.54,18.85,coach
Lyon,Lisbon,14449.69,10.88,train
Lyon,Lisbon,23622.73,4.71,flight
Lyon,Amsterdam,7536.16,10.97,coach
Lyon,Amsterdam,10036.42,6.64,train
Lyon,Amsterdam,18085.19,3.98,flight
Lyon,Brussels,5956.11,8.44,coach
Lyon,Brussels,8587.50,5.28,train
Lyon,Brussels,17930.35,3.74,flight
Lyon,Hamburg,8060.04,14.01,coach
Lyon,Hamburg,11494.28,8.27,train
Lyon,Hamburg,20417.02,4.26,flight
Lyon,Copenhagen,9875.21,18.18,coach
Lyon,Copenhagen,14069.90,10.52,train
Lyon,Copenhagen,21775.68,4.65,flight
Lyon,Stockholm,13418.50,26.01,coach
Lyon,Stockholm,19037.19,14.73,train
Lyon,Stockholm,27635.24,5.38,flight
Lyon,Oslo,12956.24,23.72,coach
Lyon,Oslo,16736.92,13.50,train
Lyon,Oslo,24515.24,5.17,flight
Lyon,Warsaw,11393.64,20.21,coach
Lyon,Warsaw,15686.34,11.61,train
Lyon,Warsaw,24453.44,4.84,flight
Lyon,Budapest,9376.10,15.55,coach
Lyon,Budapest,13365.63,9.10,train
Lyon,Budapest,20557.09,4.40,flight
Lyon,Helsinki,15608.46,31.50,coach
Lyon,Helsinki,22135.77,17.69,train
Lyon,Helsinki,28603.92,5.89,flight
Lyon,Dublin,9609.56,17.10,coach
Lyon,Dublin,13930.53,9.94,train
Lyon,Dublin,22102.15,4.55,flight
Lyon,Cologne,6181.29,8.91,coach
Lyon,Cologne,8875.46,5.53,train
Lyon,Cologne,17065.26,3.78,flight
Lyon,Zagreb,7681.34,12.18,coach
Lyon,Zagreb,11065.98,7.29,train
Lyon,Zagreb,18981.70,4.09,flight
Lyon,Athens,13082.33,23.77,coach
Lyon,Athens,18325.52,13.53,train
Lyon,Athens,25768.69,5.17,flight
Lyon,Leipzig,7557.61,12.28,coach
Lyon,Leipzig,11180.66,7.35,train
Lyon,Leipzig,20129.50,4.10,flight
Lyon,Geneva,3414.57,2.00,coach
Lyon,Geneva,5417.32,1.81,train
Lyon,Geneva,13835.22,3.14,flight
Lyon,Kraków,10294.26,17.66,coach
Lyon,Kraków,14614.87,10.24,train
Lyon,Kraków,21155.08,4.60,flight
Lyon,Ljubljana,7226.08,10.63,coach
Lyon,Ljubljana,10538.84,6.45,train
Lyon,Ljubljana,17635.85,3.95,flight
Cologne,London,5793.17,7.97,coach
Cologne,London,9106.52,5.02,train
Cologne,London,16768.17,3.70,flight
Cologne,Paris,5010.70,6.25,coach
Cologne,Paris,7431.72,4.10,train
Cologne,Paris,16689.76,3.54,flight
Cologne,Berlin,5907.01,7.64,coach
Cologne,Berlin,8514.25,4.84,train
Cologne,Berlin,16438.96,3.67,flight
Cologne,Vienna,7528.72,11.20,coach
Cologne,Vienna,10577.40,6.76,train
Cologne,Vienna,18397.21,4.00,flight
Cologne,Prague,6024.96,8.32,coach
Cologne,Prague,8706.11,5.21,train
Cologne,Prague,17341.06,3.73,flight
Cologne,Munich,5476.88,7.04,coach
Cologne,Munich,8172.50,4.52,train
Cologne,Munich,16121.75,3.61,flight
Cologne,Zürich,5364.06,6.27,coach
Cologne,Zürich,7931.22,4.10,train
Cologne,Zürich,15577.62,3.54,flight
Cologne,Milan,6370.22,9.36,coach
Cologne,Milan,9396.31,5.77,train
Cologne,Milan,16935.01,3.83,flight
Cologne,Rome,9652.15,15.88,coach
Cologne,Rome,12819.30,9.28,train
Cologne,Rome,21445.73,4.44,flight
Cologne,Madrid,11017.68,20.54,coach
Cologne,Madrid,15877.53,11.79,train
Cologne,Madrid,22898.69,4.87,flight
Cologne,Barcelona,9772.45,16.37,coach
Cologne,Barcelona,13651.13,9.55,train
Cologne,Barcelona,21697.18,4.48,flight
Cologne,Lisbon,13262.36,26.12,coach
Cologne,Lisbon,18180.02,14.79,train
Cologne,Lisbon,26290.22,5.39,flight
Cologne,Amsterdam,4220.57,3.73,coach
Cologne,Amsterdam,6134.73,2.74,train
Cologne,Amsterdam,14061.55,3.30,flight
Cologne,Brussels,4058.82,3.22,coach
Cologne,Brussels,6136.97,2.46,train
Cologne,Brussels,13984.90,3.25,flight
Cologne,Hamburg,4993.78,5.80,coach
Cologne,Hamburg,7453.09,3.86,train
Cologne,Hamburg,15727.18,3.49,flight
Cologne,Copenhagen,6630.40,10.09,coach
Cologne,Copenhagen,9753.13,6.17,train
Cologne,Copenhagen,18537.36,3.90,flight
Cologne,Stockholm,10528.18,18.15,coach
Cologne,Stockholm,14589.14,10.50,train
Cologne,Stockholm,22539.89,4.65,flight
Cologne,Oslo,9203.52,15.31,coach
Cologne,Oslo,12418.13,8.98,train
Cologne,Oslo,20380.35,4.38,flight
Cologne,Warsaw,8709.36,15.24,coach
Cologne,Warsaw,12390.82,8.94,train
Cologne,Warsaw,19941.89,4.38,flight
Cologne,Budapest,8651.50,14.13,coach
Cologne,Budapest,11855.22,8.34,train
Cologne,Budapest,20167.07,4.27,flight
Cologne,Helsinki,12538.24,24.29,coach
Cologne,Helsinki,17926.21,13.81,train
Cologne,Helsinki,25297.76,5.22,flight
Cologne,Dublin,8597.81,14.88,coach
Cologne,Dublin,13175.97,8.74,train
Cologne,Dublin,20090.22,4.34,flight
Cologne,Lyon,6478.06,8.91,coach
Cologne,Lyon,9343.83,5.53,train
Cologne,Lyon,16712.13,3.78,flight
Cologne,Zagreb,7687.84,12.89,coach
Cologne,Zagreb,11938.00,7.67,train
Cologne,Zagreb,19841.88,4.16,flight
Cologne,Athens,13930.09,27.37,coach
Cologne,Athens,19853.54,15.47,train
Cologne,Athens,26794.35,5.51,flight
Cologne,Leipzig,5215.45,6.17,coach
Cologne,Leipzig,7783.60,4.05,train
Cologne,Leipzig,16451.92,3.53,flight
Cologne,Geneva,5753.80,8.01,coach
Cologne,Geneva,8614.86,5.04,train
Cologne,Geneva,16218.10,3.70,flight
Cologne,Kraków,8702.12,14.01,coach
Cologne,Kraków,12064.44,8.28,train
Cologne,Kraków,19320.04,4.26,flight
Cologne,Ljubljana,7227.30,11.41,coach
Cologne,Ljubljana,10880.03,6.88,train
Cologne,Ljubljana,18628.15,4.02,flight
Zagreb,London,10416.31,19.57,coach
Zagreb,London,15300.79,11.27,train
Zagreb,London,22448.75,4.78,flight
Zagreb,Paris,9268.88,15.51,coach
Zagreb,Paris,12759.08,9.08,train
Zagreb,Paris,20107.78,4.40,flight
Zagreb,Berlin,7365.47,11.46,coach
Zagreb,Berlin,10271.88,6.90,train
Zagreb,Berlin,18657.66,4.02,flight
Zagreb,Vienna,4504.50,4.33,coach
Zagreb,Vienna,6321.64,3.06,train
Zagreb,Vienna,15743.13,3.36,flight
Zagreb,Prague,5637.27,7.52,coach
Zagreb,Prague,8232.03,4.78,train
Zagreb,Prague,16284.53,3.66,flight
Zagreb,Munich,5229.42,6.36,coach
Zagreb,Munich,7567.45,4.16,train
Zagreb,Munich,16796.13,3.55,flight
Zagreb,Zürich,6025.85,8.72,coach
Zagreb,Zürich,9103.85,5.43,train
Zagreb,Zürich,17748.28,3.77,flight
Zagreb,Milan,5824.97,7.61,coach
Zagreb,Milan,8172.90,4.83,train
Zagreb,Milan,16200.02,3.66,flight
Zagreb,Rome,6095.75,7.68,coach
Zagreb,Rome,8679.09,4.87,train
Zagreb,Rome,16622.87,3.67,flight
Zagreb,Madrid,11925.06,22.76,coach
Zagreb,Madrid,16685.40,12.98,train
Zagreb,Madrid,23527.46,5.08,flight
Zagreb,Barcelona,9955.96,16.49,coach
Zagreb,Barcelona,13472.85,9.61,train
Zagreb,Barcelona,20768.98,4.49,flight
Zagreb,Lisbon,14358.63,28.99,coach
Zagreb,Lisbon,19812.78,16.34,train
Zagreb,Lisbon,26591.03,5.66,flight
Zagreb,Amsterdam,9814.49,16.11,coach
Zagreb,Amsterdam,12666.12,9.40,train
Zagreb,Amsterdam,20522.94,4.46,flight
Zagreb,Brussels,8878.88,14.96,coach
Zagreb,Brussels,12813.67,8.79,train
Zagreb,Brussels,20078.97,4.35,flight
Zagreb,Hamburg,8464.44,14.36,coach
Zagreb,Hamburg,12725.03,8.46,train
Zagreb,Hamburg,21254.56,4.29,flight
Zagreb,Copenhagen,9467.10,16.59,coach
Zagreb,Copenhagen,13504.59,9.67,train
Zagreb,Copenhagen,20939.98,4.50,flight
Zagreb,Stockholm,12299.41,22.02,coach
Zagreb,Stockholm,15794.91,12.59,train
Zagreb,Stockholm,25135.22,5.01,flight
Zagreb,Oslo,12698.57,23.51,coach
Zagreb,Oslo,17286.88,13.39,train
Zagreb,Oslo,25575.50,5.15,flight
Zagreb,Warsaw,7881.67,11.91,coach
Zagreb,Warsaw,10990.60,7.14,train
Zagreb,Warsaw,18234.93,4.06,flight
Zagreb,Budapest,4542.90,4.63,coach
Zagreb,Budapest,6706.46,3.22,train
Zagreb,Budapest,15716.57,3.39,flight
Zagreb,Helsinki,13279.42,25.15,coach
Zagreb,Helsinki,17638.81,14.27,train
Zagreb,Helsinki,25357.86,5.30,flight
Zagreb,Dublin,14369.98,26.62,coach
Zagreb,Dublin,19945.90,15.06,train
Zagreb,Dublin,26770.47,5.44,flight
Zagreb,Lyon,8055.86,12.18,coach
Zagreb,Lyon,11036.75,7.29,train
Zagreb,Lyon,18424.08,4.09,flight
Zagreb,Cologne,8366.29,12.89,coach
Zagreb,Cologne,12008.83,7.67,train
Zagreb,Cologne,19881.22,4.16,flight
Zagreb,Athens,8619.71,15.25,coach
Zagreb,Athens,12846.09,8.94,train
Zagreb,Athens,20155.84,4.38,flight
Zagreb,Leipzig,7096.96,10.00,coach
Zagreb,Leipzig,9806.69,6.11,train
Zagreb,Leipzig,17527.77,3.89,flight
Zagreb,Geneva,7058.71,10.84,coach
Zagreb,Geneva,10679.43,6.57,train
Zagreb,Geneva,18618.03,3.97,flight
Zagreb,Kraków,6321.96,8.44,coach
Zagreb,Kraków,8679.18,5.28,train
Zagreb,Kraków,17451.67,3.74,flight
Zagreb,Ljubljana,3334.59,2.14,coach
Zagreb,Ljubljana,5498.04,1.88,train
Zagreb,Ljubljana,14019.95,3.15,flight
Athens,London,17258.12,33.28,coach
Athens,London,23646.65,18.65,train
Athens,London,30121.93,6.06,flight
Athens,Paris,14359.16,28.65,coach
Athens,Paris,20731.81,16.16,train
Athens,Paris,27489.40,5.63,flight
Athens,Berlin,13362.28,25.88,coach
Athens,Berlin,19282.39,14.67,train
Athens,Berlin,26087.98,5.37,flight
Athens,Vienna,9936.51,18.38,coach
Athens,Vienna,14761.04,10.63,train
Athens,Vienna,23153.38,4.67,flight
Athens,Prague,12070.98,22.00,coach
Athens,Prague,16532.52,12.58,train
Athens,Prague,25230.01,5.01,flight
Athens,Munich,11056.78,20.89,coach
Athens,Munich,16442.51,11.98,train
Athens,Munich,24806.60,4.90,flight
Athens,Zürich,12164.81,22.26,coach
Athens,Zürich,16263.53,12.72,train
Athens,Zürich,24980.88,5.03,flight
Athens,Milan,11383.99,19.74,coach
Athens,Milan,16002.20,11.36,train
Athens,Milan,22625.25,4.80,flight
Athens,Rome,8052.79,13.72,coach
Athens,Rome,11399.70,8.12,train
Athens,Rome,20750.59,4.23,flight
Athens,Madrid,14748.29,29.33,coach
Athens,Madrid,20598.02,16.52,train
Athens,Madrid,27553.43,5.69,flight
Athens,Barcelona,13007.64,23.56,coach
Athens,Barcelona,17406.35,13.42,train
Athens,Barcelona,23999.74,5.15,flight
Athens,Lisbon,17873.82,34.72,coach
Athens,Lisbon,24079.37,19.43,train
Athens,Lisbon,29776.26,6.19,flight
Athens,Amsterdam,15747.37,30.60,coach
Athens,Amsterdam,21277.12,17.21,train
Athens,Amsterdam,27548.43,5.81,flight
Athens,Brussels,15306.50,29.08,coach
Athens,Brussels,19696.07,16.39,train
Athens,Brussels,28189.48,5.67,flight
Athens,Hamburg,14220.56,29.07,coach
Athens,Hamburg,19972.53,16.38,train
Athens,Hamburg,27727.55,5.67,flight
Athens,Copenhagen,16307.13,30.86,coach
Athens,Copenhagen,21498.31,17.35,train
Athens,Copenhagen,29053.38,5.83,flight
Athens,Stockholm,17158.36,34.78,coach
Athens,Stockholm,24852.42,19.46,train
Athens,Stockholm,30700.70,6.20,flight
Athens,Oslo,19341.02,37.74,coach
Athens,Oslo,26615.90,21.05,train
Athens,Oslo,33192.24,6.48,flight
Athens,Warsaw,12275.15,23.19,coach
Athens,Warsaw,17521.27,13.22,train
Athens,Warsaw,24759.51,5.12,flight
Athens,Budapest,9722.32,16.34,coach
Athens,Budapest,13280.59,9.53,train
Athens,Budapest,21136.29,4.48,flight
Athens,Helsinki,18155.69,35.73,coach
Athens,Helsinki,24784.64,19.97,train
Athens,Helsinki,32995.67,6.29,flight
Athens,Dublin,18909.00,40.09,coach
Athens,Dublin,27673.04,22.32,train
Athens,Dublin,33108.12,6.70,flight
Athens,Lyon,12576.19,23.77,coach
Athens,Lyon,17616.51,13.53,train
Athens,Lyon,25508.31,5.17,flight
Athens,Cologne,14409.62,27.37,coach
Athens,Cologne,18715.81,15.47,train
Athens,Cologne,27905.70,5.51,flight
Athens,Zagreb,8717.00,15.25,coach
Athens,Zagreb,13286.39,8.94,train
Athens,Zagreb,20510.99,4.38,flight
Athens,Leipzig,12508.15,24.66,coach
Athens,Leipzig,18742.23,14.01,train
Athens,Leipzig,26116.47,5.25,flight
Athens,Geneva,12040.65,22.99,coach
Athens,Geneva,16810.14,13.11,train
Athens,Geneva,25727.77,5.10,flight
Athens,Kraków,10682.69,20.09,coach
Athens,Kraków,15271.56,11.55,train
Athens,Kraków,22852.02,4.83,flight
Athens,Ljubljana,9549.94,16.53,coach
Athens,Ljubljana,13222.17,9.63,train
Athens,Ljubljana,20563.90,4.50,flight
Leipzig,London,8135.41,13.54,coach
Leipzig,London,11268.58,8.02,train
Leipzig,London,19279.97,4.22,flight
Leipzig,Paris,7828.58,11.60,coach
Leipzig,Paris,10970.54,6.98,train
Leipzig,Paris,18549.93,4.04,flight
Leipzig,Berlin,3862.10,2.67,coach
Leipzig,Berlin,5903.98,2.17,train
Leipzig,Berlin,13664.15,3.20,flight
Leipzig,Vienna,5685.28,6.95,coach
Leipzig,Vienna,8143.69,4.47,train
Leipzig,Vienna,16252.42,3.60,flight
Leipzig,Prague,3962.32,3.32,coach
Leipzig,Prague,6273.87,2.52,train
Leipzig,Prague,13946.65,3.26,flight
Leipzig,Munich,5096.07,5.64,coach
Leipzig,Munich,7574.97,3.77,train
Leipzig,Munich,15559.60,3.48,flight
Leipzig,Zürich,6148.52,7.90,coach
Leipzig,Zürich,8600.95,4.99,train
Leipzig,Zürich,16877.04,3.69,flight
Leipzig,Milan,7050.31,10.28,coach
Leipzig,Milan,9778.91,6.27,train
Leipzig,Milan,18744.16,3.91,flight
Leipzig,Rome,9280.59,15.41,coach
Leipzig,Rome,12941.56,9.03,train
Leipzig,Rome,21110.49,4.39,flight
Leipzig,Madrid,12835.78,24.60,coach
Leipzig,Madrid,17563.23,13.98,train
Leipzig,Madrid,26820.35,5.25,flight
Leipzig,Barcelona,10388.58,19.46,coach
Leipzig,Barcelona,15035.49,11.21,train
Leipzig,Barcelona,23319.27,4.77,flight
Leipzig,Lisbon,14907.42,30.53,coach
Leipzig,Lisbon,22162.14,17.17,train
Leipzig,Lisbon,29301.07,5.80,flight
Leipzig,Amsterdam,6288.48,8.51,coach
Leipzig,Amsterdam,9276.99,5.31,train
Leipzig,Amsterdam,17601.27,3.75,flight
Leipzig,Brussels,6381.89,8.88,coach
Leipzig,Brussels,9509.93,5.51,train
Leipzig,Brussels,17440.24,3.78,flight
Leipzig,Hamburg,4531.48,4.92,coach
Leipzig,Hamburg,6919.10,3.38,train
Leipzig,Hamburg,15859.33,3.41,flight
Leipzig,Copenhagen,5516.24,7.48,coach
Leipzig,Copenhagen,8634.64,4.76,train
Leipzig,Copenhagen,16136.16,3.65,flight
Leipzig,Stockholm,9042.54,14.51,coach
Leipzig,Stockholm,12012.11,8.54,train
Leipzig,Stockholm,20717.28,4.31,flight
Leipzig,Oslo,8480.90,14.24,coach
Leipzig,Oslo,11751.49,8.40,train
Leipzig,Oslo,19421.34,4.28,flight
Leipzig,Warsaw,6440.21,9.58,coach
Leipzig,Warsaw,9382.61,5.89,train
Leipzig,Warsaw,17848.76,3.85,flight
Leipzig,Budapest,6911.67,9.65,coach
Leipzig,Budapest,10098.20,5.93,train
Leipzig,Budapest,17598.98,3.85,flight
Leipzig,Helsinki,11239.40,19.71,coach
Leipzig,Helsinki,15789.25,11.34,train
Leipzig,Helsinki,22757.46,4.79,flight
Leipzig,Dublin,11066.17,20.26,coach
Leipzig,Dublin,16095.45,11.64,train
Leipzig,Dublin,24414.66,4.84,flight
Leipzig,Lyon,7699.26,12.28,coach
Leipzig,Lyon,11567.17,7.35,train
Leipzig,Lyon,19082.60,4.10,flight
Leipzig,Cologne,5382.76,6.17,coach
Leipzig,Cologne,7758.61,4.05,train
Leipzig,Cologne,16552.41,3.53,flight
Leipzig,Zagreb,6832.75,10.00,coach
Leipzig,Zagreb,9384.29,6.11,train
Leipzig,Zagreb,17946.57,3.89,flight
Leipzig,Athens,13122.33,24.66,coach
Leipzig,Athens,17560.36,14.01,train
Leipzig,Athens,25759.59,5.25,flight
Leipzig,Geneva,7210.21,10.92,coach
Leipzig,Geneva,9857.39,6.61,train
Leipzig,Geneva,18737.04,3.97,flight
Leipzig,Kraków,6368.21,8.55,coach
Leipzig,Kraków,9311.87,5.33,train
Leipzig,Kraków,16455.39,3.75,flight
Leipzig,Ljubljana,6200.86,9.03,coach
Leipzig,Ljubljana,9397.90,5.59,train
Leipzig,Ljubljana,17093.87,3.80,flight
Geneva,London,7204.62,11.10,coach
Geneva,London,10562.74,6.71,train
Geneva,London,18692.28,3.99,flight
Geneva,Paris,5092.46,6.26,coach
Geneva,Paris,7807.26,4.10,train
Geneva,Paris,15294.62,3.54,flight
Geneva,Berlin,8006.41,13.06,coach
Geneva,Berlin,11922.43,7.76,train
Geneva,Berlin,20415.22,4.17,flight
Geneva,Vienna,7152.94,11.70,coach
Geneva,Vienna,10843.62,7.03,train
Geneva,Vienna,19666.58,4.05,flight
Geneva,Prague,7027.93,11.14,coach
Geneva,Prague,10065.80,6.73,train
Geneva,Prague,19296.01,3.99,flight
Geneva,Munich,5384.49,6.98,coach
Geneva,Munich,8527.92,4.49,train
Geneva,Munich,15969.27,3.60,flight
Geneva,Zürich,4225.11,3.64,coach
Geneva,Zürich,6313.27,2.69,train
Geneva,Zürich,14559.46,3.29,flight
Geneva,Milan,4045.95,3.92,coach
Geneva,Milan,6138.00,2.84,train
Geneva,Milan,15525.57,3.32,flight
Geneva,Rome,6488.69,10.04,coach
Geneva,Rome,9973.05,6.14,train
Geneva,Rome,18468.04,3.89,flight
Geneva,Madrid,8610.82,14.25,coach
Geneva,Madrid,11719.70,8.40,train
Geneva,Madrid,20622.31,4.28,flight
Geneva,Barcelona,6649.63,9.13,coach
Geneva,Barcelona,9188.71,5.65,train
Geneva,Barcelona,18138.83,3.81,flight
Geneva,Lisbon,10676.44,20.32,coach
Geneva,Lisbon,15366.29,11.67,train
Geneva,Lisbon,22514.00,4.85,flight
Geneva,Amsterdam,6677.64,10.41,coach
Geneva,Amsterdam,10413.20,6.34,train
Geneva,Amsterdam,18116.95,3.93,flight
Geneva,Brussels,5741.07,8.01,coach
Geneva,Brussels,8905.55,5.04,train
Geneva,Brussels,16161.18,3.70,flight
Geneva,Hamburg,8174.82,12.92,coach
Geneva,Hamburg,10996.63,7.69,train
Geneva,Hamburg,20226.94,4.16,flight
Geneva,Copenhagen,9895.74,17.02,coach
Geneva,Copenhagen,14348.08,9.89,train
Geneva,Copenhagen,21562.40,4.54,flight
Geneva,Stockholm,12651.44,24.75,coach
Geneva,Stockholm,18435.60,14.06,train
Geneva,Stockholm,26066.01,5.26,flight
Geneva,Oslo,11894.99,22.77,coach
Geneva,Oslo,16855.34,12.99,train
Geneva,Oslo,24095.84,5.08,flight
Geneva,Warsaw,10413.03,18.72,coach
Geneva,Warsaw,14378.44,10.81,train
Geneva,Warsaw,23355.87,4.70,flight
Geneva,Budapest,8417.48,14.11,coach
Geneva,Budapest,12645.29,8.33,train
Geneva,Budapest,19872.28,4.27,flight
Geneva,Helsinki,15492.26,30.12,coach
Geneva,Helsinki,21026.69,16.95,train
Geneva,Helsinki,29576.57,5.76,flight
Geneva,Dublin,10178.72,17.65,coach
Geneva,Dublin,13597.09,10.23,train
Geneva,Dublin,22688.73,4.60,flight
Geneva,Lyon,3273.79,2.00,coach
Geneva,Lyon,5550.96,1.81,train
Geneva,Lyon,13762.02,3.14,flight
Geneva,Cologne,5951.02,8.01,coach
Geneva,Cologne,8532.12,5.04,train
Geneva,Cologne,17640.00,3.70,flight
Geneva,Zagreb,6923.56,10.84,coach
Geneva,Zagreb,10131.36,6.57,train
Geneva,Zagreb,17973.84,3.97,flight
Geneva,Athens,12116.02,22.99,coach
Geneva,Athens,17380.19,13.11,train
Geneva,Athens,26038.59,5.10,flight
Geneva,Leipzig,7056.46,10.92,coach
Geneva,Leipzig,10080.24,6.61,train
Geneva,Leipzig,18846.82,3.97,flight
Geneva,Kraków,9347.82,16.16,coach
Geneva,Kraków,13534.97,9.43,train
Geneva,Kraków,22123.53,4.46,flight
Geneva,Ljubljana,6366.95,9.26,coach
Geneva,Ljubljana,9479.25,5.72,train
Geneva,Ljubljana,17386.60,3.82,flight
Kraków,London,11143.06,21.47,coach
Kraków,London,15850.18,12.29,train
Kraków,London,23644.48,4.96,flight
Kraków,Paris,10512.37,18.85,coach
Kraków,Paris,14157.79,10.88,train
Kraków,Paris,22060.43,4.71,flight
Kraków,Berlin,5782.34,8.27,coach
Kraków,Berlin,9268.56,5.19,train
Kraków,Berlin,17894.22,3.73,flight
Kraków,Vienna,4968.41,5.23,coach
Kraków,Vienna,6912.89,3.55,train
Kraków,Vienna,15826.20,3.44,flight
Kraków,Prague,5394.19,6.24,coach
Kraków,Prague,7526.85,4.09,train
Kraków,Prague,16742.27,3.54,flight
Kraków,Munich,6905.26,9.72,coach
Kraków,Munich,9555.12,5.96,train
Kraków,Munich,18320.23,3.86,flight
Kraków,Zürich,8116.24,13.14,coach
Kraków,Zürich,12147.55,7.80,train
Kraków,Zürich,20292.21,4.18,flight
Kraków,Milan,8375.33,13.83,coach
Kraków,Milan,11574.83,8.18,train
Kraków,Milan,20156.47,4.24,flight
Kraków,Rome,9584.74,15.62,coach
Kraków,Rome,12506.71,9.14,train
Kraków,Rome,20264.38,4.41,flight
Kraków,Madrid,14616.90,29.52,coach
Kraków,Madrid,20832.36,16.63,train
Kraków,Madrid,27385.85,5.71,flight
Kraków,Barcelona,12133.52,23.54,coach
Kraków,Barcelona,17653.33,13.41,train
Kraków,Barcelona,24007.15,5.15,flight
Kraków,Lisbon,17266.49,35.73,coach
Kraków,Lisbon,24599.45,19.97,train
Kraków,Lisbon,30212.46,6.29,flight
Kraków,Amsterdam,9147.35,16.56,coach
Kraków,Amsterdam,13055.23,9.65,train
Kraków,Amsterdam,21341.74,4.50,flight
Kraków,Brussels,9787.76,16.70,coach
Kraków,Brussels,14245.58,9.72,train
Kraków,Brussels,21837.09,4.51,flight
Kraków,Hamburg,7563.85,12.22,coach
Kraków,Hamburg,11089.30,7.31,train
Kraków,Hamburg,18243.19,4.09,flight
Kraków,Copenhagen,7611.17,12.20,coach
Kraków,Copenhagen,11429.06,7.30,train
Kraków,Copenhagen,19254.92,4.09,flight
Kraków,Stockholm,8735.12,15.21,coach
Kraków,Stockholm,12905.63,8.92,train
Kraków,Stockholm,20792.55,4.37,flight
Kraków,Oslo,10660.95,18.71,coach
Kraków,Oslo,14513.62,10.80,train
Kraków,Oslo,22659.97,4.70,flight
Kraków,Warsaw,4413.15,4.02,coach
Kraków,Warsaw,6385.04,2.90,train
Kraków,Warsaw,14828.44,3.33,flight
Kraków,Budapest,4542.81,4.73,coach
Kraków,Budapest,7193.28,3.28,train
Kraków,Budapest,15388.03,3.39,flight
Kraków,Helsinki,10094.44,17.34,coach
Kraków,Helsinki,14440.45,10.07,train
Kraków,Helsinki,22549.51,4.57,flight
Kraków,Dublin,13887.97,28.29,coach
Kraków,Dublin,20944.90,15.96,train
Kraków,Dublin,26647.96,5.59,flight
Kraków,Lyon,9832.16,17.66,coach
Kraków,Lyon,13999.65,10.24,train
Kraków,Lyon,22938.66,4.60,flight
Kraków,Cologne,8380.37,14.01,coach
Kraków,Cologne,11600.79,8.28,train
Kraków,Cologne,19594.69,4.26,flight
Kraków,Zagreb,5869.45,8.44,coach
Kraków,Zagreb,8817.34,5.28,train
Kraków,Zagreb,17898.83,3.74,flight
Kraków,Athens,11399.91,20.09,coach
Kraków,Athens,15171.07,11.55,train
Kraków,Athens,22340.75,4.83,flight
Kraków,Leipzig,6107.95,8.55,coach
Kraków,Leipzig,8975.34,5.33,train
Kraków,Leipzig,18082.20,3.75,flight
Kraków,Geneva,9534.80,16.16,coach
Kraków,Geneva,13861.04,9.43,train
Kraków,Geneva,20980.39,4.46,flight
Kraków,Ljubljana,6609.94,8.98,coach
Kraków,Ljubljana,9498.55,5.57,train
Kraków,Ljubljana,18081.96,3.79,flight
Ljubljana,London,9892.11,17.97,coach
Ljubljana,London,13893.00,10.41,train
Ljubljana,London,22515.54,4.63,flight
Ljubljana,Paris,8105.70,13.88,coach
Ljubljana,Paris,11846.20,8.20,train
Ljubljana,Paris,20427.01,4.25,flight
Ljubljana,Berlin,6760.27,10.71,coach
Ljubljana,Berlin,10603.92,6.50,train
Ljubljana,Berlin,18015.57,3.95,flight
Ljubljana,Vienna,4273.00,4.37,coach
Ljubljana,Vienna,6411.98,3.09,train
Ljubljana,Vienna,15457.00,3.36,flight
Ljubljana,Prague,5272.90,6.84,coach
Ljubljana,Prague,7878.88,4.42,train
Ljubljana,Prague,16555.89,3.59,flight
Ljubljana,Munich,4571.77,4.88,coach
Ljubljana,Munich,7256.47,3.36,train
Ljubljana,Munich,15946.58,3.41,flight
Ljubljana,Zürich,5446.36,7.09,coach
Ljubljana,Zürich,8207.91,4.55,train
Ljubljana,Zürich,17159.19,3.61,flight
Ljubljana,Milan,5184.46,6.11,coach
Ljubljana,Milan,7931.97,4.02,train
Ljubljana,Milan,16091.60,3.52,flight
Ljubljana,Rome,5830.64,7.48,coach
Ljubljana,Rome,8047.96,4.76,train
Ljubljana,Rome,16136.56,3.65,flight
Ljubljana,Madrid,11891.62,21.52,coach
Ljubljana,Madrid,16273.71,12.32,train
Ljubljana,Madrid,22847.56,4.96,flight
Ljubljana,Barcelona,8968.09,15.34,coach
Ljubljana,Barcelona,13367.53,8.99,train
Ljubljana,Barcelona,20232.16,4.38,flight
Ljubljana,Lisbon,14301.94,27.77,coach
Ljubljana,Lisbon,20403.43,15.68,train
Ljubljana,Lisbon,26855.50,5.54,flight
Ljubljana,Amsterdam,8925.11,14.64,coach
Ljubljana,Amsterdam,12671.65,8.62,train
Ljubljana,Amsterdam,19442.24,4.32,flight
Ljubljana,Brussels,8191.75,13.40,coach
Ljubljana,Brussels,12176.36,7.95,train
Ljubljana,Brussels,19684.22,4.20,flight
Ljubljana,Hamburg,7973.20,13.29,coach
Ljubljana,Hamburg,11466.82,7.88,train
Ljubljana,Hamburg,20645.27,4.19,flight
Ljubljana,Copenhagen,9014.20,15.85,coach
Ljubljana,Copenhagen,13462.01,9.27,train
Ljubljana,Copenhagen,20773.55,4.43,flight
Ljubljana,Stockholm,11471.01,21.77,coach
Ljubljana,Stockholm,15644.35,12.45,train
Ljubljana,Stockholm,24410.93,4.98,flight
Ljubljana,Oslo,11622.95,22.72,coach
Ljubljana,Oslo,16210.89,12.96,train
Ljubljana,Oslo,23477.69,5.07,flight
Ljubljana,Warsaw,7757.80,12.31,coach
Ljubljana,Warsaw,11105.35,7.36,train
Ljubljana,Warsaw,19218.78,4.10,flight
Ljubljana,Budapest,4773.35,5.69,coach
Ljubljana,Budapest,7427.21,3.80,train
Ljubljana,Budapest,15107.80,3.48,flight
Ljubljana,Helsinki,13655.32,25.35,coach
Ljubljana,Helsinki,18572.58,14.38,train
Ljubljana,Helsinki,25962.96,5.32,flight
Ljubljana,Dublin,12907.40,25.01,coach
Ljubljana,Dublin,19127.39,14.20,train
Ljubljana,Dublin,26126.38,5.29,flight
Ljubljana,Lyon,6983.85,10.63,coach
Ljubljana,Lyon,10093.42,6.45,train
Ljubljana,Lyon,18453.00,3.95,flight
Ljubljana,Cologne,7457.74,11.41,coach
Ljubljana,Cologne,10116.59,6.88,train
Ljubljana,Cologne,18156.13,4.02,flight
Ljubljana,Zagreb,3564.32,2.14,coach
Ljubljana,Zagreb,5455.45,1.88,train
Ljubljana,Zagreb,13402.61,3.15,flight
Ljubljana,Athens,9926.47,16.53,coach
Ljubljana,Athens,13286.64,9.63,train
Ljubljana,Athens,21993.65,4.50,flight
Ljubljana,Leipzig,6077.87,9.03,coach
Ljubljana,Leipzig,9519.76,5.59,train
Ljubljana,Leipzig,17663.12,3.80,flight
Ljubljana,Geneva,6704.47,9.26,coach
Ljubljana,Geneva,9714.73,5.72,train
Ljubljana,Geneva,17120.93,3.82,flight
Ljubljana,Kraków,6084.73,8.98,coach
Ljubljana,Kraków,9613.24,5.57,train
Ljubljana,Kraków,17507.24,3.79,flight
