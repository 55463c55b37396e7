{
  "start": "2027-01-01",
  "days": 2,
  "network": {"latency": "0s", "download_speed": "100MB"},
  "mirrors": [
    {"name": "a", "allowance": "5GB", "reset_day": 1},
    {"name": "b", "allowance": "40GB", "reset_day": 1},
    {"name": "c", "allowance": "5GB", "reset_day": 1}
  ],
  "files": [
    {"name": "one.iso", "size": "1GB", "mirrors": ["a", "b", "c"], "release": {"at": "2027-01-01T12:00:00Z", "downloads": 20, "half_life": "0s"}},
    {"name": "two.iso", "size": "1GB", "mirror": "c", "release": {"at": "2027-01-01T18:00:00Z", "downloads": 20, "half_life": "0s"}}
  ],
  "crashes": [
    {"mirror": "c", "at": "2027-01-01T12:00:00Z", "down_for": "3h"},
    {"mirror": "a", "at": "2027-01-02T20:00:00Z", "down_for": "6h"}
  ],
  "allowance_changes": [
    {"mirror": "c", "at": "2027-01-01T12:00:00Z", "allowance": "16GB"},
    {"mirror": "b", "at": "2027-01-01T12:00:00Z", "allowance": "0GB"},
    {"mirror": "a", "at": "2027-01-01T12:00:00Z", "allowance": "12GB"},
    {"mirror": "a", "at": "2027-01-02T21:00:00Z", "allowance": "48GB"}
  ]
}
