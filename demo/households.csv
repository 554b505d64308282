village,district,age,weight,uses_net,minutes_to_water,wealth,children,children_under_net
Tala,north,40 and over,40,0,25,poor,4,0
Tala,north,40 and over,40,0,27,,3,0
Tala,north,under 40,40,1,34,better off,3,3
Tala,north,under 40,40,0,18,better off,2,0
Tala,north,40 and over,40,1,39,poor,3,1
Tala,north,under 40,40,1,31,poor,1,0
Tala,north,under 40,40,1,35,better off,0,0
Tala,north,40 and over,40,0,21,better off,2,0
Tala,north,40 and over,40,0,45,better off,1,0
Oru,north,under 40,40,1,21,poor,1,0
Oru,north,40 and over,40,0,6,poor,5,0
Oru,north,40 and over,40,,34,poor,1,1
Oru,north,under 40,40,1,29,better off,3,3
Oru,north,under 40,40,1,20,poor,2,0
Oru,north,under 40,40,1,34,poor,3,1
Oru,north,under 40,40,1,18,better off,3,
Oru,north,under 40,40,1,13,poor,4,1
Oru,north,under 40,40,1,18,better off,2,1
Kisi,north,40 and over,40,1,28,poor,2,0
Kisi,north,under 40,40,1,11,better off,2,2
Kisi,north,under 40,40,1,34,poor,2,1
Kisi,north,under 40,40,0,28,,3,0
Kisi,north,under 40,40,1,23,poor,5,4
Kisi,north,under 40,40,1,20,poor,2,2
Kisi,north,40 and over,40,1,2,poor,3,1
Kisi,north,under 40,40,0,7,better off,0,0
Kisi,north,40 and over,40,1,13,poor,2,0
Bemba,north,40 and over,40,0,24,better off,2,0
Bemba,north,under 40,40,,49,better off,3,1
Bemba,north,40 and over,40,0,42,better off,1,0
Bemba,north,40 and over,40,1,43,poor,2,2
Bemba,north,under 40,40,0,40,poor,0,0
Bemba,north,40 and over,40,0,44,poor,3,0
Bemba,north,under 40,40,1,45,better off,2,2
Bemba,north,under 40,40,1,48,better off,4,4
Bemba,north,40 and over,40,0,49,better off,1,0
Nyota,north,under 40,40,,48,poor,0,0
Nyota,north,40 and over,40,1,32,poor,5,3
Nyota,north,40 and over,40,0,18,poor,3,0
Nyota,north,under 40,40,1,58,poor,5,3
Nyota,north,40 and over,40,0,35,better off,1,0
Nyota,north,under 40,40,0,13,poor,3,0
Nyota,north,40 and over,40,0,37,,1,
Nyota,north,40 and over,40,0,23,poor,5,0
Nyota,north,40 and over,40,0,47,better off,2,0
Dodo,south,40 and over,60,1,23,poor,2,0
Dodo,south,40 and over,60,0,34,better off,4,0
Dodo,south,40 and over,60,0,26,better off,4,0
Dodo,south,40 and over,60,0,24,poor,3,0
Dodo,south,under 40,60,1,25,poor,2,1
Dodo,south,under 40,60,1,8,better off,3,3
Dodo,south,under 40,60,1,30,better off,3,3
Dodo,south,40 and over,60,0,29,better off,3,0
Dodo,south,40 and over,60,1,18,better off,4,1
Mela,south,40 and over,60,0,38,poor,2,0
Mela,south,40 and over,60,1,44,better off,3,3
Mela,south,40 and over,60,1,33,poor,5,4
Mela,south,40 and over,60,1,53,poor,5,2
Mela,south,under 40,60,1,37,poor,3,3
Mela,south,under 40,60,1,29,poor,1,1
Mela,south,under 40,60,1,42,poor,2,0
Mela,south,under 40,60,1,34,better off,0,0
Mela,south,40 and over,60,0,46,poor,0,0
Sango,south,40 and over,60,1,2,poor,3,2
Sango,south,40 and over,60,1,16,poor,1,0
Sango,south,40 and over,60,0,24,better off,3,0
Sango,south,40 and over,60,0,20,better off,1,0
Sango,south,40 and over,60,1,15,poor,4,4
Sango,south,40 and over,60,0,10,better off,0,0
Sango,south,40 and over,60,0,24,better off,1,0
Sango,south,40 and over,60,1,14,better off,0,0
Sango,south,40 and over,60,1,2,better off,4,2
Wari,south,40 and over,60,0,37,better off,2,0
Wari,south,40 and over,60,1,60,better off,2,2
Wari,south,40 and over,60,0,42,better off,2,0
Wari,south,40 and over,60,0,44,better off,2,0
Wari,south,under 40,60,1,47,better off,1,1
Wari,south,40 and over,60,0,48,better off,0,0
Wari,south,40 and over,60,1,48,better off,3,3
Wari,south,under 40,60,1,43,better off,0,0
Wari,south,40 and over,60,1,50,poor,2,1
Pemba,lake,40 and over,50,1,15,better off,0,0
Pemba,lake,40 and over,50,0,19,poor,0,0
Pemba,lake,40 and over,50,0,21,,1,0
Pemba,lake,under 40,50,1,12,poor,3,2
Pemba,lake,40 and over,50,0,32,poor,1,0
Pemba,lake,under 40,50,1,41,better off,2,2
Pemba,lake,under 40,50,1,18,,4,2
Pemba,lake,40 and over,50,0,16,better off,2,0
Pemba,lake,under 40,50,0,24,,2,0
Ziwa,lake,under 40,50,1,35,better off,3,2
Ziwa,lake,under 40,50,1,31,poor,2,2
Ziwa,lake,40 and over,50,0,37,poor,2,0
Ziwa,lake,40 and over,50,0,43,poor,1,0
Ziwa,lake,40 and over,50,1,40,poor,2,1
Ziwa,lake,40 and over,50,0,48,poor,0,0
Ziwa,lake,40 and over,50,1,36,better off,2,2
Ziwa,lake,40 and over,50,1,23,better off,3,3
Ziwa,lake,40 and over,50,0,41,poor,0,0
