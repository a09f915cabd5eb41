species,frequency,streaked,long notch
cost,,1,8
Marsh,4,no,no
Reed,76,no,yes
Sedge,20,yes,either
