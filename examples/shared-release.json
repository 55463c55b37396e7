{
  "start": "2027-01-01",
  "days": 5,
  "mirrors": [
    { "name": "small", "allowance": "30GB", "reset_day": 1 },
    { "name": "medium", "allowance": "200GB", "reset_day": 1 },
    { "name": "large", "allowance": "2TB", "reset_day": 1 }
  ],
  "files": [
    {
      "name": "new.iso", "size": "1GB", "mirrors": ["small", "medium"],
      "release": { "at": "2027-01-01T12:00:00Z", "downloads": 100, "half_life": "6h" }
    }
  ],
  "crashes": [{ "mirror": "medium", "at": "2027-01-01T11:00:00Z", "down_for": "6h" }]
}
