{
  "start": "2027-01-01",
  "days": 2,
  "network": {"latency": "0s", "download_speed": "100MB"},
  "mirrors": [
    {"name": "a", "allowance": "100GB", "reset_day": 1},
    {"name": "b", "allowance": "2000GB", "reset_day": 1}
  ],
  "files": [
    {"name": "new.iso", "size": "1GB", "mirror": "a", "release": {"at": "2027-01-01T12:04:00Z", "downloads": 20, "half_life": "0s"}}
  ],
  "allowance_changes": [
    {"mirror": "a", "at": "2027-01-01T12:04:30Z", "allowance": "1000GB"}
  ]
}
