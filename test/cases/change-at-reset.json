{
  "start": "2027-01-30",
  "days": 32,
  "network": {"latency": "0s", "download_speed": "100MB"},
  "mirrors": [
    {"name": "a", "allowance": "10GB", "reset_day": 1}
  ],
  "files": [
    {"name": "one.iso", "size": "1GB", "mirror": "a", "release": {"at": "2027-01-31T09:00:00Z", "downloads": 15, "half_life": "0s"}},
    {"name": "two.iso", "size": "1GB", "mirror": "a", "release": {"at": "2027-02-01T00:00:00Z", "downloads": 25, "half_life": "0s"}},
    {"name": "three.iso", "size": "1GB", "mirror": "a", "release": {"at": "2027-03-01T12:00:00Z", "downloads": 30, "half_life": "0s"}}
  ],
  "allowance_changes": [
    {"mirror": "a", "at": "2027-02-01T00:00:00Z", "allowance": "20GB"}
  ]
}
