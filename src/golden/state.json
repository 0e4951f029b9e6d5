{
  "supply": { "tank": 871, "tank_read_at": "2027-03-01T08:40:00.000Z",
    "bag": { "litres": 6750, "read_at": "2027-03-01T08:45:00.000Z", "is_paused": false } },
  "waiting": [
    { "name": "squid",
      "vessel": { "group": "spins", "kind": "magnet", "capacity": 60, "minimum": 20,
        "boil_off_ml_per_hour": 500, "watch": { "refill_at": 40, "reading_lasts": "6h0m0s" } },
      "asked_at": "2027-03-01T07:00:00.000Z",
      "latest": { "litres": 38, "at": "2027-03-01T08:10:00.000Z" },
      "trend_from": { "litres": 41, "at": "2027-03-01T07:30:00.000Z" },
      "measured_ml_per_hour": 600,
      "stretch": { "litres": 40, "began_at": "2027-03-01T07:50:00.000Z" },
      "stretch_ml_per_hour": 700,
      "got_short_fill": false, "is_automatic": true, "is_underfilled": true,
      "ignored_level_at": "2027-03-01T08:20:00.000Z" },
    { "name": "dewar-3",
      "vessel": { "group": "spins", "kind": "routine", "capacity": 50, "minimum": 0,
        "boil_off_ml_per_hour": 0 },
      "asked_at": "2027-03-01T06:00:00.000Z",
      "latest": { "litres": 20, "at": "2027-03-01T06:10:00.000Z" },
      "trend_from": { "litres": 21, "at": "2027-03-01T06:05:00.000Z" },
      "measured_ml_per_hour": 0, "stretch_ml_per_hour": 1,
      "got_short_fill": true, "is_automatic": false, "is_underfilled": true }
  ],
  "watchlist": { "entries": {
    "nmr-600": { "known": { "name": "nmr-600",
      "vessel": { "group": "nmr", "kind": "magnet", "capacity": 120, "minimum": 40,
        "boil_off_ml_per_hour": 250, "watch": { "refill_at": 60, "reading_lasts": "6h0m0s" } },
      "asked_at": "2027-03-01T08:00:00.000Z",
      "latest": { "litres": 100, "at": "2027-03-01T08:00:00.000Z" },
      "trend_from": { "litres": 103, "at": "2027-03-01T03:00:00.000Z" },
      "measured_ml_per_hour": 400,
      "stretch": { "litres": 101, "began_at": "2027-03-01T07:15:00.000Z" },
      "stretch_ml_per_hour": 300,
      "got_short_fill": false, "is_automatic": false, "is_underfilled": false } } } },
  "pump": { "filling": [
    { "number": 2, "cooling_loss": 7, "groups": [{ "group": "spins", "litres": 20 }] },
    { "number": 3,
      "request": { "name": "dewar-1",
        "vessel": { "group": "optics", "kind": "routine", "capacity": 100, "minimum": 10,
          "boil_off_ml_per_hour": 1000 },
        "asked_at": "2027-03-01T08:30:00.000Z",
        "latest": { "litres": 2, "at": "2027-03-01T08:55:00.000Z" },
        "trend_from": { "litres": 5, "at": "2027-03-01T08:35:00.000Z" },
        "measured_ml_per_hour": 1100,
        "stretch": { "litres": 6, "began_at": "2027-03-01T08:32:00.000Z" },
        "stretch_ml_per_hour": 1200,
        "got_short_fill": false, "is_automatic": false, "is_underfilled": false,
        "low_since": "2027-03-01T08:31:00.000Z" },
      "litres": 95, "cooling": 0, "ordered_at": "2027-03-01T08:50:00.000Z",
      "dip": { "level_before": 5, "last_level": 3 } }] },
  "ledger": { "accounts": [
    [{ "month": "2027-03", "group": "spins" }, { "fills": 2, "delivered": 40, "flash": 4, "cooling": 7 }]] },
  "fill_count": 3,
  "run_count": 2
}
