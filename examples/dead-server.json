{ "outages": [{ "node": "narva-1", "at_second": 0 }] }
