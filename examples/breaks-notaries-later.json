{ "name": "4.2", "faults": [{ "client": "notary", "percent": 100, "after_seconds": 2400 }] }
