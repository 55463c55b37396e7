{
  "start": "2027-02-26",
  "days": 4,
  "mirrors": [
    {"name": "a", "allowance": "100GB", "reset_day": 31, "used": "10GB"}
  ],
  "files": [
    {"name": "x", "size": "1GB", "mirror": "a", "release": {"at": "2027-02-26T12:00:00Z", "downloads": 60, "half_life": "0s"}},
    {"name": "y", "size": "1GB", "mirror": "a", "release": {"at": "2027-02-27T12:00:00Z", "downloads": 5, "half_life": "0s"}},
    {"name": "z", "size": "1GB", "mirror": "a", "release": {"at": "2027-02-28T00:00:00Z", "downloads": 30, "half_life": "0s"}}
  ],
  "allowance_changes": [
    {"mirror": "a", "at": "2027-02-27T00:00:00Z", "allowance": "20GB"}
  ]
}
