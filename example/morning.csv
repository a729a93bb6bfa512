time,load_kw,heat_kw
2027-06-22 05:00,45,74
2027-06-22 06:00,63,73
2027-06-22 07:00,91,72
2027-06-22 08:00,82,71
2027-06-22 09:00,81,70
2027-06-22 10:00,86,68
2027-06-22 11:00,98,66
2027-06-22 12:00,106,65
