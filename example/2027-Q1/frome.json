{"region": "Midlands", "band": "FM", "channel": 7, "easting": 400000, "northing": 340000,
 "radius": 15000, "filed": "2027-01-05"}
