{
  "start": "2027-01-01",
  "days": 2,
  "network": {"latency": "0s", "download_speed": "100MB"},
  "mirrors": [
    {"name": "a", "allowance": "30GB", "reset_day": 1},
    {"name": "b", "allowance": "5000GB", "reset_day": 1}
  ],
  "files": [
    {"name": "iso", "size": "1GB", "mirror": "a", "release": {"at": "2027-01-01T12:01:00Z", "downloads": 40, "half_life": "0s"}}
  ],
  "crashes": [
    {"mirror": "b", "at": "2027-01-01T12:05:50Z", "down_for": "1h"}
  ]
}
