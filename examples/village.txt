# A made-up village in early June, when water is short.
cycle: 4 days
night: 20:00 to 06:00

# Liters a second in each hour from midnight. The melt arrives in the afternoon.
flow:  9  8  7  6  6  5    5  5  6  7  9 12
flow: 15 18 21 23 24 23   21 18 15 13 11 10

ditch Upper yura:   from channel,    fill 25 min, drain 15 min, seepage 6%
ditch Nunnery spur: from Upper yura, fill 10 min, drain 6 min,  seepage 4%
ditch Lower yura:   from channel,    fill 40 min, drain 25 min, seepage 12%
ditch Far spur:     from Lower yura, fill 30 min, drain 20 min, seepage 15%

field High barley:     holder Dolma,   from Upper yura,   share 4, need 1100000 L
garden Nunnery garden: holder Nunnery, from Nunnery spur, share 2, need 250000 L
field Peas:            holder Tashi,   from Lower yura,   share 3, need 900000 L
field Mustard:         holder Dolma,   from Lower yura,   share 1, need 300000 L
field Far barley:      holder Stanzin, from Far spur,     share 4, need 1100000 L
pond Zing:             holder Nunnery, from Upper yura,   share 2, room 600000 L
