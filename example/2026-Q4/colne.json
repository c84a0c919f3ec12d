{"region": "East", "band": "FM", "channel": 7, "easting": 480000, "northing": 300000,
 "radius": 15000, "filed": "2026-11-20"}
