{
  "start": "2027-01-30",
  "days": 10,
  "network": {"download_speed": "1MB"},
  "mirrors": [
    {"name": "birch", "allowance": "50GB", "reset_day": 10},
    {"name": "alder", "allowance": "100GB", "reset_day": 1}
  ],
  "files": [
    {"name": "new.iso", "size": "1GB", "mirror": "alder", "release": {"at": "2027-01-31T23:55:00Z", "downloads": 60, "half_life": "0s"}},
    {"name": "next.iso", "size": "1GB", "mirror": "alder", "release": {"at": "2027-02-05T12:00:00Z", "downloads": 50, "half_life": "0s"}}
  ],
  "crashes": [
    {"mirror": "alder", "at": "2027-02-01T00:01:00Z", "down_for": "2h"}
  ]
}
