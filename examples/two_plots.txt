cycle: 1 day
night: 20:00 to 06:00

# Liters a second in each hour from midnight.
flow:  9  8  7  6  6  5  5  5  6  7  9 12
flow: 15 18 21 23 24 23 21 18 15 13 11 10

ditch Upper: from channel, fill 30 min, drain 20 min, seepage 10%

field Barley: holder Dolma, from channel, share 1
garden Herbs: holder Nunnery, from Upper, share 1
