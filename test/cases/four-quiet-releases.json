{
  "start": "2027-01-01",
  "days": 3,
  "network": {"latency": "0s"},
  "mirrors": [
    {"name": "small", "allowance": "20GB", "reset_day": 1},
    {"name": "large", "allowance": "5TB", "reset_day": 1}
  ],
  "files": [
    {"name": "index", "size": "1MB", "mirror": "small", "per_day": 48, "release": {"at": "2027-01-01T12:01:00Z", "downloads": 100, "half_life": "0s"}},
    {"name": "r1.iso", "size": "4GB", "mirror": "small", "release": {"at": "2027-01-01T12:02:00Z", "downloads": 0, "half_life": "0s"}},
    {"name": "r2.iso", "size": "4GB", "mirror": "small", "release": {"at": "2027-01-01T12:02:00Z", "downloads": 0, "half_life": "0s"}},
    {"name": "r3.iso", "size": "4GB", "mirror": "small", "release": {"at": "2027-01-01T12:02:00Z", "downloads": 0, "half_life": "0s"}},
    {"name": "r4.iso", "size": "4GB", "mirror": "small", "release": {"at": "2027-01-01T12:02:00Z", "downloads": 0, "half_life": "0s"}}
  ]
}
