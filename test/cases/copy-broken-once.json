{
  "start": "2027-01-01",
  "days": 5,
  "mirrors": [
    {"name": "small", "allowance": "30GB", "reset_day": 1},
    {"name": "large", "allowance": "500GB", "reset_day": 4, "used": "100GB"}
  ],
  "files": [
    {"name": "new.iso", "size": "1GB", "mirror": "small", "release": {"at": "2027-01-01T12:00:00Z", "downloads": 100, "half_life": "6h"}}
  ],
  "crashes": [
    {"mirror": "large", "at": "2027-01-01T11:00:00Z", "down_for": "6h"},
    {"mirror": "large", "at": "2027-01-01T17:30:20Z", "down_for": "1m"}
  ],
  "network": {"latency": "0s"}
}
