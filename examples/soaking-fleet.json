{
  "release": "4.1",
  "policy": { "max_wave": 4, "tolerance_percent": 1, "patience_seconds": 1800, "soak_seconds": 3000 },
  "clients": [
    { "name": "smart-id", "evidence": 1000, "usual_failure_percent": 0.3 },
    { "name": "mobile-id", "evidence": 500, "usual_failure_percent": 0.5 },
    { "name": "id-card", "evidence": 500, "usual_failure_percent": 0.4 },
    { "name": "e-resident", "evidence": 200, "usual_failure_percent": 0.2 },
    { "name": "notary", "evidence": 100, "usual_failure_percent": 0.1 }
  ],
  "servers": [
    { "name": "tallinn-1", "traffic": { "smart-id": 900, "mobile-id": 300, "id-card": 200, "e-resident": 20 } },
    { "name": "tallinn-2", "traffic": { "smart-id": 900, "mobile-id": 300, "id-card": 200, "e-resident": 20 } },
    { "name": "tallinn-3", "traffic": { "smart-id": 900, "mobile-id": 300, "id-card": 200, "notary": 18 } },
    { "name": "tallinn-4", "traffic": { "smart-id": 900, "mobile-id": 300 } },
    { "name": "tartu-1", "traffic": { "smart-id": 500, "mobile-id": 150, "id-card": 120, "notary": 1 } },
    { "name": "tartu-2", "traffic": { "smart-id": 500, "mobile-id": 150, "id-card": 120, "e-resident": 8 } },
    { "name": "tartu-3", "traffic": { "smart-id": 500, "mobile-id": 150 } },
    { "name": "narva-1", "traffic": { "smart-id": 200, "id-card": 90, "e-resident": 2 } },
    { "name": "narva-2", "traffic": { "smart-id": 200, "mobile-id": 80 } },
    { "name": "parnu-1", "traffic": { "smart-id": 250, "mobile-id": 70, "notary": 2 } },
    { "name": "parnu-2", "traffic": { "smart-id": 250, "id-card": 60 } },
    { "name": "viljandi-1", "traffic": { "smart-id": 120, "mobile-id": 40, "id-card": 30 } }
  ]
}
