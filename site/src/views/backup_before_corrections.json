{"cellar":{"vessels":[{"name":"Babua","kind":"qvevri","capacity":1200,"contents":{"holds":{"wine":4,"stage":"fermenting","liters":920}}},{"name":"Bebia","kind":"qvevri","capacity":900,"contents":{"holds":{"wine":3,"stage":"settling","liters":810}}},{"name":"Tamada","kind":"qvevri","capacity":750,"contents":{"holds":{"wine":2,"stage":"settling","liters":520}}},{"name":"Alazani","kind":"qvevri","capacity":600,"contents":{"holds":{"wine":1,"stage":"aging","liters":552}}},{"name":"Nino","kind":"qvevri","capacity":480,"contents":"unwashed"},{"name":"Giorgi","kind":"qvevri","capacity":350,"contents":{"holds":{"wine":5,"stage":"fermenting","liters":270}}},{"name":"Mzia","kind":"qvevri","capacity":260,"contents":{"holds":{"wine":0,"stage":"aging","liters":255}}},{"name":"Patara","kind":"qvevri","capacity":150,"contents":"clean"},{"name":"Jar 1","kind":"jar","capacity":30,"contents":{"holds":{"wine":1,"stage":"aging","liters":30}}},{"name":"Jar 2","kind":"jar","capacity":25,"contents":"clean"},{"name":"Jar 3","kind":"jar","capacity":20,"contents":"clean"},{"name":"Jar 4","kind":"jar","capacity":10,"contents":"clean"},{"name":"Jar 5","kind":"jar","capacity":5,"contents":"clean"}],"wines":[{"name":"Khikhvi","color":"gold","account":{"harvested":400,"blended_in":0,"blended_out":0,"bottled":75,"sediment":70,"lost":0}},{"name":"Kisi","color":"amber","account":{"harvested":680,"blended_in":0,"blended_out":0,"bottled":0,"sediment":76,"lost":22}},{"name":"Mtsvane","color":"straw","account":{"harvested":520,"blended_in":0,"blended_out":0,"bottled":0,"sediment":0,"lost":0}},{"name":"Saperavi","color":"purple","account":{"harvested":930,"blended_in":0,"blended_out":0,"bottled":0,"sediment":120,"lost":0}},{"name":"Rkatsiteli","color":"amber","account":{"harvested":920,"blended_in":0,"blended_out":0,"bottled":0,"sediment":0,"lost":0}},{"name":"Tavkveri","color":"ruby","account":{"harvested":270,"blended_in":0,"blended_out":0,"bottled":0,"sediment":0,"lost":0}}],"level":95},"journal":[{"day":"2026-08-16","work":"harvest","wine":"Khikhvi","detail":"Into Nino","liters":400},{"day":"2026-08-18","work":"harvest","wine":"Kisi","detail":"Into Tamada","liters":680},{"day":"2026-09-03","work":"transfer","wine":"Khikhvi","detail":"Nino → Giorgi, settling","liters":345},{"day":"2026-09-03","work":"sediment","wine":"Khikhvi","detail":"From Nino","liters":55},{"day":"2026-09-06","work":"stage","wine":"Kisi","detail":"Stays in Tamada, settling","liters":680},{"day":"2026-09-23","work":"transfer","wine":"Kisi","detail":"Tamada → Alazani, aging","liters":574},{"day":"2026-09-23","work":"transfer","wine":"Kisi","detail":"Tamada → Jar 1, aging","liters":30},{"day":"2026-09-23","work":"sediment","wine":"Kisi","detail":"From Tamada","liters":76},{"day":"2026-09-23","work":"wash","wine":"","detail":"Tamada"},{"day":"2026-09-23","work":"stage","wine":"Khikhvi","detail":"Stays in Giorgi, aging","liters":345},{"day":"2026-09-26","work":"harvest","wine":"Mtsvane","detail":"Into Tamada","liters":520},{"day":"2026-09-29","work":"harvest","wine":"Saperavi","detail":"Into Babua","liters":930},{"day":"2026-10-21","work":"transfer","wine":"Saperavi","detail":"Babua → Bebia, settling","liters":810},{"day":"2026-10-21","work":"sediment","wine":"Saperavi","detail":"From Babua","liters":120},{"day":"2026-10-22","work":"wash","wine":"","detail":"Babua"},{"day":"2026-10-22","work":"stage","wine":"Mtsvane","detail":"Stays in Tamada, settling","liters":520},{"day":"2026-11-04","work":"bottling","wine":"Khikhvi","detail":"From Giorgi","liters":75},{"day":"2026-11-04","work":"transfer","wine":"Khikhvi","detail":"Giorgi → Mzia, aging","liters":255},{"day":"2026-11-04","work":"sediment","wine":"Khikhvi","detail":"From Giorgi","liters":15},{"day":"2026-11-04","work":"wash","wine":"","detail":"Giorgi"},{"day":"2026-11-08","work":"harvest","wine":"Rkatsiteli","detail":"Into Babua","liters":920},{"day":"2026-11-11","work":"harvest","wine":"Tavkveri","detail":"Into Giorgi","liters":270},{"day":"2026-11-18","work":"loss","wine":"Kisi","detail":"From Alazani: seeped into the clay","liters":22}],"card_order":[],"request":{"left_out":[],"estimates":[],"allowances":{"liters":[]}}}
