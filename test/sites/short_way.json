{
  "limits": { "load_percent": 80, "slack_meters": 2 },
  "connectors": { "single_phase": ["NBR20"] },
  "generators": [
    { "name": "Truck", "at": [0, 0], "phase_amps": 20, "phases": 1, "outlets": [{ "connector": "NBR20", "amps": 20 }] }
  ],
  "equipment": [
    { "name": "Tower", "at": [30, 40], "inlet": "NBR20", "amps": 5 }
  ],
  "cables": [
    { "name": "Reel", "plug": "NBR20", "socket": "NBR20", "meters": 100, "amps": 20, "count": 1 }
  ],
  "measured": [
    { "between": ["Truck", "Tower"], "meters": 49.99 }
  ]
}
