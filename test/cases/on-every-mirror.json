{
  "start": "2027-01-01",
  "days": 2,
  "network": {"latency": "0s", "download_speed": "100MB"},
  "mirrors": [
    {"name": "a", "allowance": "10GB", "reset_day": 1},
    {"name": "b", "allowance": "25GB", "reset_day": 1}
  ],
  "files": [
    {"name": "new.iso", "size": "1GB", "mirrors": ["a", "b"], "release": {"at": "2027-01-01T12:00:00Z", "downloads": 50, "half_life": "0s"}}
  ]
}
