{
  "start": "2027-01-01",
  "days": 45,
  "network": { "report_delay": "3h", "loss_percent": 10 },
  "mirrors": [
    { "name": "alder", "allowance": "2TB", "reset_day": 1 },
    { "name": "birch", "allowance": "1TB", "reset_day": 8, "used": "600GB" },
    { "name": "cedar", "allowance": "4TB", "reset_day": 15, "used": "1.2TB" },
    { "name": "elm", "allowance": "3TB", "reset_day": 22, "used": "400GB" },
    { "name": "fir", "allowance": "500GB", "reset_day": 31 }
  ],
  "files": [
    { "name": "desktop-9.iso", "size": "3GB", "mirror": "cedar", "per_day": 20 },
    { "name": "server-9.iso", "size": "1.2GB", "mirror": "alder", "per_day": 30 },
    { "name": "netinst.iso", "size": "400MB", "mirror": "birch", "per_day": 50 },
    { "name": "source.tar.xz", "size": "150MB", "mirror": "fir", "per_day": 40 },
    { "name": "old-releases.tar", "size": "40GB", "mirror": "elm", "per_day": 0.05 },
    {
      "name": "desktop-10.iso", "size": "3.2GB", "mirror": "birch", "per_day": 20,
      "release": { "at": "2027-01-12T13:00:00Z", "downloads": 1200, "half_life": "8h" }
    }
  ],
  "crashes": [
    { "mirror": "elm", "at": "2027-01-12T12:30:00Z", "down_for": "4h" },
    { "mirror": "cedar", "at": "2027-01-26T09:00:00Z", "down_for": "90m" }
  ]
}
