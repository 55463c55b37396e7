{
  "start": "2027-01-01",
  "days": 2,
  "network": {"latency": "0s", "download_speed": "100MB", "copy_speed": "1MB"},
  "mirrors": [
    {"name": "a", "allowance": "30GB", "reset_day": 1},
    {"name": "b", "allowance": "30GB", "reset_day": 1},
    {"name": "c", "allowance": "5000GB", "reset_day": 1},
    {"name": "d", "allowance": "4000GB", "reset_day": 1}
  ],
  "files": [
    {"name": "new.iso", "size": "1GB", "mirrors": ["a", "b"], "release": {"at": "2027-01-01T12:04:00Z", "downloads": 60, "half_life": "0s"}}
  ]
}
