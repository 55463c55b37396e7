{
  "start": "2027-01-01",
  "days": 2,
  "network": {"latency": "0s"},
  "mirrors": [
    {"name": "small", "allowance": "30GB", "reset_day": 1},
    {"name": "large", "allowance": "5TB", "reset_day": 1},
    {"name": "other", "allowance": "2TB", "reset_day": 1}
  ],
  "files": [
    {"name": "new.iso", "size": "1GB", "mirror": "small", "release": {"at": "2027-01-01T12:01:00Z", "downloads": 25, "half_life": "0s"}}
  ],
  "crashes": [
    {"mirror": "large", "at": "2027-01-01T12:05:20Z", "down_for": "3d"}
  ]
}
