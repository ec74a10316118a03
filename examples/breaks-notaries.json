{ "name": "4.2", "faults": [{ "client": "notary", "percent": 40 }] }
