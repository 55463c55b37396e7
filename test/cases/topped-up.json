{
  "start": "2027-01-01",
  "days": 2,
  "network": {"latency": "0s", "download_speed": "100MB"},
  "mirrors": [
    {"name": "a", "allowance": "5000GB", "reset_day": 1},
    {"name": "b", "allowance": "5000GB", "reset_day": 1},
    {"name": "c", "allowance": "5000GB", "reset_day": 1},
    {"name": "d", "allowance": "5000GB", "reset_day": 1}
  ],
  "files": [
    {"name": "w.iso", "size": "1GB", "mirror": "a", "release": {"at": "2027-01-01T12:00:00Z", "downloads": 7, "half_life": "0s"}},
    {"name": "x.iso", "size": "1GB", "mirror": "d", "release": {"at": "2027-01-01T13:00:00Z", "downloads": 7, "half_life": "0s"}},
    {"name": "y.iso", "size": "1GB", "mirrors": ["c", "a"], "release": {"at": "2027-01-01T14:00:00Z", "downloads": 7, "half_life": "0s"}},
    {"name": "z.iso", "size": "1GB", "mirrors": ["d", "c", "b", "a"], "release": {"at": "2027-01-01T15:00:00Z", "downloads": 7, "half_life": "0s"}}
  ]
}
