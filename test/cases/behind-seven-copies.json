{
  "start": "2027-01-01",
  "days": 2,
  "network": {"latency": "0s", "download_speed": "100MB", "copy_speed": "1MB"},
  "mirrors": [
    {"name": "a", "allowance": "990GB", "reset_day": 1},
    {"name": "b", "allowance": "1100GB", "reset_day": 1},
    {"name": "c", "allowance": "100TB", "reset_day": 1}
  ],
  "files": [
    {"name": "big1", "size": "10GB", "mirrors": ["a", "b"], "release": {"at": "2027-01-01T12:03:00Z", "downloads": 32, "half_life": "0s"}},
    {"name": "big2", "size": "10GB", "mirrors": ["a", "b"], "release": {"at": "2027-01-01T12:03:00Z", "downloads": 30, "half_life": "0s"}},
    {"name": "big3", "size": "10GB", "mirrors": ["a", "b"], "release": {"at": "2027-01-01T12:03:00Z", "downloads": 28, "half_life": "0s"}},
    {"name": "big4", "size": "10GB", "mirrors": ["a", "b"], "release": {"at": "2027-01-01T12:03:00Z", "downloads": 26, "half_life": "0s"}},
    {"name": "big5", "size": "10GB", "mirrors": ["a", "b"], "release": {"at": "2027-01-01T12:03:00Z", "downloads": 24, "half_life": "0s"}},
    {"name": "big6", "size": "10GB", "mirrors": ["a", "b"], "release": {"at": "2027-01-01T12:03:00Z", "downloads": 22, "half_life": "0s"}},
    {"name": "big7", "size": "10GB", "mirrors": ["a", "b"], "release": {"at": "2027-01-01T12:03:00Z", "downloads": 20, "half_life": "0s"}},
    {"name": "small", "size": "1GB", "mirror": "b", "release": {"at": "2027-01-01T12:04:00Z", "downloads": 20, "half_life": "0s"}}
  ]
}
