{ "name": "4.2" }
