village,district,age,weight,uses_net,minutes_to_water
Tala,north,40 and over,40,0,25
Tala,north,40 and over,40,0,27
Tala,north,under 40,40,1,34
Tala,north,under 40,40,0,18
Tala,north,40 and over,40,1,39
Tala,north,under 40,40,1,31
Tala,north,under 40,40,1,35
Tala,north,40 and over,40,0,21
Tala,north,40 and over,40,0,45
Oru,north,under 40,40,1,21
Oru,north,40 and over,40,0,6
Oru,north,40 and over,40,,34
Oru,north,under 40,40,1,29
Oru,north,under 40,40,1,20
Oru,north,under 40,40,1,34
Oru,north,under 40,40,1,18
Oru,north,under 40,40,1,13
Oru,north,under 40,40,1,18
Kisi,north,40 and over,40,1,28
Kisi,north,under 40,40,1,11
Kisi,north,under 40,40,1,34
Kisi,north,under 40,40,0,28
Kisi,north,under 40,40,1,23
Kisi,north,under 40,40,1,20
Kisi,north,40 and over,40,1,2
Kisi,north,under 40,40,0,7
Kisi,north,40 and over,40,1,13
Bemba,north,40 and over,40,0,24
Bemba,north,under 40,40,,49
Bemba,north,40 and over,40,0,42
Bemba,north,40 and over,40,1,43
Bemba,north,under 40,40,0,40
Bemba,north,40 and over,40,0,44
Bemba,north,under 40,40,1,45
Bemba,north,under 40,40,1,48
Bemba,north,40 and over,40,0,49
Nyota,north,under 40,40,,48
Nyota,north,40 and over,40,1,32
Nyota,north,40 and over,40,0,18
Nyota,north,under 40,40,1,58
Nyota,north,40 and over,40,0,35
Nyota,north,under 40,40,0,13
Nyota,north,40 and over,40,0,37
Nyota,north,40 and over,40,0,23
Nyota,north,40 and over,40,0,47
Dodo,south,40 and over,60,1,23
Dodo,south,40 and over,60,0,34
Dodo,south,40 and over,60,0,26
Dodo,south,40 and over,60,0,24
Dodo,south,under 40,60,1,25
Dodo,south,under 40,60,1,8
Dodo,south,under 40,60,1,30
Dodo,south,40 and over,60,0,29
Dodo,south,40 and over,60,1,18
Mela,south,40 and over,60,0,38
Mela,south,40 and over,60,1,44
Mela,south,40 and over,60,1,33
Mela,south,40 and over,60,1,53
Mela,south,under 40,60,1,37
Mela,south,under 40,60,1,29
Mela,south,under 40,60,1,42
Mela,south,under 40,60,1,34
Mela,south,40 and over,60,0,46
Sango,south,40 and over,60,1,2
Sango,south,40 and over,60,1,16
Sango,south,40 and over,60,0,24
Sango,south,40 and over,60,0,20
Sango,south,40 and over,60,1,15
Sango,south,40 and over,60,0,10
Sango,south,40 and over,60,0,24
Sango,south,40 and over,60,1,14
Sango,south,40 and over,60,1,2
Wari,south,40 and over,60,0,37
Wari,south,40 and over,60,1,60
Wari,south,40 and over,60,0,42
Wari,south,40 and over,60,0,44
Wari,south,under 40,60,1,47
Wari,south,40 and over,60,0,48
Wari,south,40 and over,60,1,48
Wari,south,under 40,60,1,43
Wari,south,40 and over,60,1,50
Pemba,lake,40 and over,50,1,15
Pemba,lake,40 and over,50,0,19
Pemba,lake,40 and over,50,0,21
Pemba,lake,under 40,50,1,12
Pemba,lake,40 and over,50,0,32
Pemba,lake,under 40,50,1,41
Pemba,lake,under 40,50,1,18
Pemba,lake,40 and over,50,0,16
Pemba,lake,under 40,50,0,24
Ziwa,lake,under 40,50,1,35
Ziwa,lake,under 40,50,1,31
Ziwa,lake,40 and over,50,0,37
Ziwa,lake,40 and over,50,0,43
Ziwa,lake,40 and over,50,1,40
Ziwa,lake,40 and over,50,0,48
Ziwa,lake,40 and over,50,1,36
Ziwa,lake,40 and over,50,1,23
Ziwa,lake,40 and over,50,0,41
