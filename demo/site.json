{
  "panel": "http://127.0.0.1:8700/panel",
  "cistern": {"sensor": "http://127.0.0.1:8700/levels/cistern", "reserve_litres": 5000},
  "tanks": [
    {"name": "Ipê", "sensor": "http://127.0.0.1:8700/levels/0",
     "low_litres": 800, "full_litres": 1000, "usual_litres_per_hour": 100},
    {"name": "Jatobá", "sensor": "http://127.0.0.1:8700/levels/1",
     "low_litres": 800, "full_litres": 1000, "usual_litres_per_hour": 200}
  ],
  "pumps": [
    {"name": "P1", "litres_per_hour": 12000, "starts_per_hour": 6},
    {"name": "P2", "litres_per_hour": 12000, "starts_per_hour": 6}
  ],
  "timing": {"poll_seconds": 0.5, "stale_seconds": 3, "check_seconds": 12}
}
