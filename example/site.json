{
  "tank": { "capacity": 2000, "reserve": 300 },
  "bag": { "capacity": 40000, "pause_at": 36000, "resume_at": 24000, "reading_lasts": "30m" },
  "transfer": { "cooling_loss": 7, "flash_percent": 10, "stays_cold": "15m", "longest_fill": "1h" },
  "runs": { "batch_size": 3, "longest_wait": "24h", "urgent_within": "4h" },
  "vessels": {
    "nmr-600": { "group": "nmr", "kind": "magnet", "capacity": 120, "minimum": 40, "boil_off_ml_per_hour": 250,
      "watch": { "refill_at": 60, "reading_lasts": "6h" } },
    "squid": { "group": "spins", "kind": "magnet", "capacity": 60, "minimum": 20, "boil_off_ml_per_hour": 500,
      "watch": { "refill_at": 40, "reading_lasts": "6h" } },
    "dewar-1": { "group": "optics", "kind": "routine", "capacity": 100, "minimum": 10, "boil_off_ml_per_hour": 1000 },
    "dewar-2": { "group": "optics", "kind": "routine", "capacity": 100, "minimum": 10, "boil_off_ml_per_hour": 100 },
    "dewar-3": { "group": "spins", "kind": "routine", "capacity": 50, "minimum": 0, "boil_off_ml_per_hour": 0 }
  }
}
