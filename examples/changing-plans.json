{
  "start": "2027-01-28",
  "days": 7,
  "mirrors": [
    { "name": "small", "allowance": "30GB", "reset_day": 1 }
  ],
  "files": [
    {
      "name": "new.iso", "size": "1GB", "mirror": "small",
      "release": { "at": "2027-01-28T12:00:00Z", "downloads": 100, "half_life": "6h" }
    }
  ],
  "allowance_changes": [
    { "mirror": "small", "at": "2027-01-28T09:00:00Z", "allowance": "200GB" },
    { "mirror": "small", "at": "2027-02-01T00:00:00Z", "allowance": "30GB" }
  ]
}
