{
  "start": "2027-01-01",
  "days": 1,
  "network": {"latency": "0s", "download_speed": "1MB", "copy_speed": "1MB"},
  "mirrors": [
    {"name": "a", "allowance": "30GB", "reset_day": 1},
    {"name": "b", "allowance": "5000GB", "reset_day": 1}
  ],
  "files": [
    {"name": "iso", "size": "1GB", "mirror": "a", "release": {"at": "2027-01-01T23:51:00Z", "downloads": 100, "half_life": "0s"}}
  ]
}
