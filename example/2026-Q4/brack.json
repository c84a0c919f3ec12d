{"region": "Midlands", "band": "FM", "channel": 7, "easting": 440000, "northing": 300000,
 "radius": 15000, "filed": "2026-10-09"}
