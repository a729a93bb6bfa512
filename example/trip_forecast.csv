time,load_kw,heat_kw,essential_kw
2027-06-22 07:00,85,72,0
2027-06-22 08:00,82,71,
2027-06-22 09:00,81,70,80
2027-06-22 10:00,86,68,80
2027-06-22 11:00,98,66,
2027-06-22 12:00,106,65,0
