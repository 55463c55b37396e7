{
  "start": "2027-01-01",
  "days": 5,
  "network": {"report_delay": "12h", "loss_percent": 60, "download_speed": "100MB", "copy_speed": "10MB"},
  "mirrors": [
    {"name": "a", "allowance": "100GB", "reset_day": 1},
    {"name": "b", "allowance": "200GB", "reset_day": 1},
    {"name": "c", "allowance": "400GB", "reset_day": 1},
    {"name": "d", "allowance": "999GB", "reset_day": 1},
    {"name": "e", "allowance": "1TB", "reset_day": 1}
  ],
  "files": [
    {"name": "new.iso", "size": "5GB", "mirror": "a", "release": {"at": "2027-01-01T08:11:00Z", "downloads": 20, "half_life": "1h"}}
  ]
}
