{
  "start": "2027-01-01",
  "days": 3,
  "network": {"latency": "0s", "download_speed": "100MB"},
  "mirrors": [
    {"name": "a", "allowance": "100GB", "reset_day": 1, "used": "93GB"},
    {"name": "b", "allowance": "10TB", "reset_day": 1}
  ],
  "files": [
    {"name": "f.iso", "size": "4GB", "mirror": "a", "per_day": 20}
  ]
}
