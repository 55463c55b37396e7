{
  "start": "2027-01-01",
  "days": 2,
  "network": {"latency": "0s", "download_speed": "100MB"},
  "mirrors": [
    {"name": "a", "allowance": "5000GB", "reset_day": 1},
    {"name": "b", "allowance": "5000GB", "reset_day": 1},
    {"name": "c", "allowance": "3GB", "reset_day": 1}
  ],
  "files": [
    {"name": "x.iso", "size": "1GB", "mirrors": ["a", "b"], "release": {"at": "2027-01-01T12:00:00Z", "downloads": 10, "half_life": "0s"}},
    {"name": "y.iso", "size": "1GB", "mirrors": ["a", "c"], "release": {"at": "2027-01-01T12:30:00Z", "downloads": 5, "half_life": "0s"}},
    {"name": "z.iso", "size": "1GB", "mirrors": ["b", "a"], "release": {"at": "2027-01-01T13:30:00Z", "downloads": 4, "half_life": "0s"}}
  ],
  "crashes": [
    {"mirror": "a", "at": "2027-01-01T11:00:00Z", "down_for": "3h"},
    {"mirror": "b", "at": "2027-01-01T13:00:00Z", "down_for": "2h"}
  ]
}
