{"region": "Midlands", "band": "FM", "channel": 7, "easting": 400000, "northing": 300000,
 "radius": 15000, "filed": "2026-10-02"}
