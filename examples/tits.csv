species,frequency,crest,blue cap,white nape,glossy cap,wing (mm)
cost,,1,1,2,6,4
Blue Tit,40,no,yes,either,no,62-71
Great Tit,30,no,no,either,yes,72-80
Coal Tit,14,no,no,yes,yes,57-65
Marsh Tit,8,no,no,no,yes,60-67
Crested Tit,5,yes,no,no,no,60-67
Willow Tit,3,no,no,no,either,56-63
