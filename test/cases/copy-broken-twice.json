{
  "start": "2027-01-01",
  "days": 2,
  "network": {"latency": "0s"},
  "mirrors": [
    {"name": "small", "allowance": "30GB", "reset_day": 1},
    {"name": "large", "allowance": "500GB", "reset_day": 1}
  ],
  "files": [
    {"name": "new.iso", "size": "1GB", "mirror": "small", "release": {"at": "2027-01-01T12:01:00Z", "downloads": 100, "half_life": "0s"}},
    {"name": "notes.txt", "size": "1MB", "mirror": "small", "release": {"at": "2027-01-01T12:07:00Z", "downloads": 1, "half_life": "0s"}}
  ],
  "crashes": [
    {"mirror": "large", "at": "2027-01-01T12:05:20Z", "down_for": "1m"},
    {"mirror": "large", "at": "2027-01-01T12:10:10Z", "down_for": "1m"}
  ]
}
