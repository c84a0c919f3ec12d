{"region": "East", "band": "FM", "channel": 7, "easting": 490000, "northing": 300000,
 "radius": 15000, "filed": "2027-01-04"}
