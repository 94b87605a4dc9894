{
  "limits": { "load_percent": 80, "slack_meters": 2, "max_path_meters": 36, "max_cables_per_run": 3 },
  "connectors": { "single_phase": ["NBR20", "CEE16"] },
  "generators": [
    { "name": "Truck", "at": [0, 0], "phase_amps": 20, "phases": 1, "outlets": [{ "connector": "CEE16", "amps": 16 }] }
  ],
  "equipment": [
    { "name": "Tower", "at": [30, 4], "inlet": "NBR20", "amps": 7 }
  ],
  "cables": [
    { "name": "Orange", "plug": "NBR20", "socket": "NBR20", "meters": 10, "amps": 20, "count": 1 },
    { "name": "Adapter", "plug": "CEE16", "socket": "NBR20", "meters": 1, "amps": 20, "count": 1 },
    { "name": "Blue", "plug": "CEE16", "socket": "CEE16", "meters": 25, "amps": 20, "count": 1 },
    { "name": "Reel", "plug": "NBR20", "socket": "NBR20", "meters": 50, "amps": 20, "count": 1 }
  ]
}
