{
  "start": "2027-01-30",
  "days": 4,
  "network": {"download_speed": "1MB"},
  "mirrors": [
    {"name": "sent", "allowance": "20GB", "reset_day": 1},
    {"name": "promised", "allowance": "20GB", "reset_day": 1},
    {"name": "crashed", "allowance": "20GB", "reset_day": 1},
    {"name": "at-reset", "allowance": "20GB", "reset_day": 1},
    {"name": "at-end", "allowance": "20GB", "reset_day": 1},
    {"name": "earlier", "allowance": "20GB", "reset_day": 1, "used": "12GB"}
  ],
  "files": [
    {"name": "a.iso", "size": "1GB", "mirror": "sent", "release": {"at": "2027-01-30T09:00:00Z", "downloads": 10, "half_life": "0s"}},
    {"name": "b.iso", "size": "1GB", "mirror": "sent", "release": {"at": "2027-01-31T09:00:00Z", "downloads": 3, "half_life": "0s"}},
    {"name": "c.iso", "size": "1GB", "mirror": "sent", "release": {"at": "2027-02-01T09:00:00Z", "downloads": 8, "half_life": "0s"}},
    {"name": "d.iso", "size": "1GB", "mirror": "promised", "release": {"at": "2027-01-30T11:55:00Z", "downloads": 10, "half_life": "0s"}},
    {"name": "e.iso", "size": "1GB", "mirror": "crashed", "release": {"at": "2027-01-30T11:55:00Z", "downloads": 10, "half_life": "0s"}},
    {"name": "f.iso", "size": "1GB", "mirror": "at-reset", "release": {"at": "2027-01-31T23:50:00Z", "downloads": 10, "half_life": "0s"}},
    {"name": "g.iso", "size": "1GB", "mirror": "at-end", "release": {"at": "2027-02-02T23:55:00Z", "downloads": 10, "half_life": "0s"}}
  ],
  "crashes": [
    {"mirror": "crashed", "at": "2027-01-30T12:05:00Z", "down_for": "9d"}
  ],
  "allowance_changes": [
    {"mirror": "earlier", "at": "2027-01-30T00:00:00Z", "allowance": "5GB"},
    {"mirror": "sent", "at": "2027-01-30T12:00:00Z", "allowance": "5GB"},
    {"mirror": "promised", "at": "2027-01-30T12:00:00Z", "allowance": "5GB"},
    {"mirror": "crashed", "at": "2027-01-30T12:00:00Z", "allowance": "5GB"},
    {"mirror": "at-reset", "at": "2027-01-31T23:55:00Z", "allowance": "0GB"},
    {"mirror": "at-end", "at": "2027-02-02T23:59:00Z", "allowance": "5GB"}
  ]
}
