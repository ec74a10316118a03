{
  "network": { "loss_percent": 20, "repeat_percent": 20, "max_delay_seconds": 8, "late_percent": 5 },
  "crashes": { "per_hour": 1, "max_seconds": 90 },
  "outages": [{ "node": "controller", "at_second": 300, "seconds": 240 }],
  "failed_install_percent": 30
}
