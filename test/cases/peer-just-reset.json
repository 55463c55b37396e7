{
  "start": "2027-01-01",
  "days": 5,
  "network": {"latency": "0s", "report_delay": "12h"},
  "mirrors": [
    {"name": "small", "allowance": "30GB", "reset_day": 1},
    {"name": "large", "allowance": "5TB", "reset_day": 2, "used": "5TB"}
  ],
  "files": [
    {"name": "new.iso", "size": "1GB", "mirror": "small", "release": {"at": "2027-01-02T02:00:00Z", "downloads": 100, "half_life": "3h"}}
  ]
}
