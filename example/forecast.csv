time,load_kw,heat_kw
2027-06-21 18:00,110,63
2027-06-21 19:00,89,64
2027-06-21 20:00,73,65
2027-06-21 21:00,63,66
2027-06-21 22:00,51,68
2027-06-21 23:00,47,70
2027-06-22 00:00,49,71
2027-06-22 01:00,46,72
2027-06-22 02:00,45,73
2027-06-22 03:00,41,74
2027-06-22 04:00,44,74
2027-06-22 05:00,45,74
2027-06-22 06:00,63,73
2027-06-22 07:00,91,72
2027-06-22 08:00,82,71
2027-06-22 09:00,81,70
2027-06-22 10:00,86,68
2027-06-22 11:00,98,66
2027-06-22 12:00,106,65
2027-06-22 13:00,80,64
2027-06-22 14:00,75,63
2027-06-22 15:00,80,62
2027-06-22 16:00,86,62
2027-06-22 17:00,101,62
2027-06-22 18:00,115,63
2027-06-22 19:00,89,64
2027-06-22 20:00,75,65
2027-06-22 21:00,67,66
2027-06-22 22:00,54,68
2027-06-22 23:00,45,70
2027-06-23 00:00,46,71
2027-06-23 01:00,44,77
2027-06-23 02:00,54,83
2027-06-23 03:00,57,89
2027-06-23 04:00,59,94
2027-06-23 05:00,64,99
2027-06-23 06:00,92,103
2027-06-23 07:00,121,107
2027-06-23 08:00,117,111
2027-06-23 09:00,114,115
2027-06-23 10:00,120,118
2027-06-23 11:00,136,121
2027-06-23 12:00,149,125
2027-06-23 13:00,130,129
2027-06-23 14:00,126,133
2027-06-23 15:00,126,127
2027-06-23 16:00,131,122
2027-06-23 17:00,135,117
2027-06-23 18:00,146,113
2027-06-23 19:00,126,109
2027-06-23 20:00,102,105
2027-06-23 21:00,92,101
2027-06-23 22:00,76,98
2027-06-23 23:00,65,95
2027-06-24 00:00,65,91
2027-06-24 01:00,53,87
2027-06-24 02:00,50,83
2027-06-24 03:00,44,79
2027-06-24 04:00,45,74
2027-06-24 05:00,45,74
2027-06-24 06:00,65,73
2027-06-24 07:00,96,72
2027-06-24 08:00,83,71
2027-06-24 09:00,78,70
2027-06-24 10:00,86,68
2027-06-24 11:00,93,66
2027-06-24 12:00,100,65
2027-06-24 13:00,80,64
2027-06-24 14:00,79,63
2027-06-24 15:00,80,62
2027-06-24 16:00,82,62
2027-06-24 17:00,97,62
