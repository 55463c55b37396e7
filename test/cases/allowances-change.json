{
  "start": "2027-01-01",
  "days": 3,
  "network": {"latency": "0s", "download_speed": "100MB"},
  "mirrors": [
    {"name": "a", "allowance": "10GB", "reset_day": 1},
    {"name": "b", "allowance": "100GB", "reset_day": 1, "used": "10GB"}
  ],
  "files": [
    {"name": "one.iso", "size": "1GB", "mirror": "a", "release": {"at": "2027-01-01T09:00:00Z", "downloads": 15, "half_life": "0s"}},
    {"name": "two.iso", "size": "1GB", "mirror": "b", "release": {"at": "2027-01-01T10:00:00Z", "downloads": 20, "half_life": "0s"}},
    {"name": "three.iso", "size": "1GB", "mirror": "a", "release": {"at": "2027-01-02T15:00:00Z", "downloads": 25, "half_life": "0s"}},
    {"name": "four.iso", "size": "1GB", "mirror": "b", "release": {"at": "2027-01-02T16:00:00Z", "downloads": 40, "half_life": "0s"}}
  ],
  "allowance_changes": [
    {"mirror": "b", "at": "2027-01-02T13:00:00Z", "allowance": "50GB"},
    {"mirror": "a", "at": "2027-01-02T12:00:00Z", "allowance": "30GB"}
  ]
}
