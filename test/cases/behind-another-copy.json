{
  "start": "2027-01-01",
  "days": 2,
  "network": {"latency": "0s", "download_speed": "100MB", "copy_speed": "1MB"},
  "mirrors": [
    {"name": "a", "allowance": "200GB", "reset_day": 1},
    {"name": "b", "allowance": "200GB", "reset_day": 1},
    {"name": "c", "allowance": "100TB", "reset_day": 1}
  ],
  "files": [
    {"name": "big", "size": "10GB", "mirrors": ["a", "b"], "release": {"at": "2027-01-01T12:03:00Z", "downloads": 20, "half_life": "0s"}},
    {"name": "small", "size": "1GB", "mirror": "b", "release": {"at": "2027-01-01T12:04:00Z", "downloads": 20, "half_life": "0s"}}
  ]
}
