{"region": "East", "band": "UHF", "channel": 21, "easting": 480000, "northing": 300000,
 "radius": 30000, "filed": "2026-12-01"}
