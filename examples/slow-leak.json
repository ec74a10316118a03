{
  "name": "4.2",
  "faults": [{ "client": "e-resident", "percent": 30, "effect": "crash", "after_seconds": 600 }]
}
