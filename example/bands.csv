band,coordination_distance
FM,20000
UHF,8000
