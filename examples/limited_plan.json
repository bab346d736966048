{
  "start": "2027-01-04T08:00:00Z",
  "end": "2027-01-04T10:00:00Z",
  "mkt_constant_kelvin": 10000,
  "mkt_celsius": { "low": 3, "high": 7 },
  "storage_celsius": { "low": 2, "high": 8 },
  "max_warm_seconds": 900,
  "max_cold_seconds": 0,
  "missing": {
    "celsius": { "low": 2, "high": 15 },
    "max_seconds": 1800,
    "max_gap_seconds": 1200
  },
  "probes": [
    {
      "name": "top", "accuracy_celsius": 0.3, "resolution_celsius": 0.1, "rounding": "nearest", "interval_seconds": 600,
      "max_celsius_per_minute": { "rise": 0.3, "fall": 0.15 }
    },
    {
      "name": "door", "accuracy_celsius": 0.5, "resolution_celsius": 0.5, "rounding": "down", "interval_seconds": 600,
      "max_celsius_per_minute": { "rise": 0.6, "fall": 0.3 }
    }
  ]
}
