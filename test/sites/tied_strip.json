{
  "limits": { "load_percent": 80, "slack_meters": 2, "max_cables_per_run": 2 },
  "connectors": { "single_phase": ["NBR20"] },
  "generators": [
    { "name": "Truck", "at": [0, 0], "phase_amps": 32, "phases": 1, "outlets": [{ "connector": "NBR20", "amps": 20 }] },
    { "name": "Inverter", "at": [40, 0], "phase_amps": 10, "phases": 1, "outlets": [{ "connector": "NBR20", "amps": 10 }] }
  ],
  "boxes": [
    { "name": "Strip", "at": [8, 0], "inlet": "NBR20", "amps": 16, "outlets": [{ "connector": "NBR20", "amps": 10 }, { "connector": "NBR20", "amps": 5 }] }
  ],
  "equipment": [
    { "name": "Cavaquinho", "at": [10, 3], "inlet": "NBR20", "amps": 2, "generator": " inverter" },
    { "name": "Guitar", "at": [12, 0], "inlet": "NBR20", "amps": 5 },
    { "name": "Tower", "at": [36, 0], "inlet": "NBR20", "amps": 7 }
  ],
  "cables": [
    { "name": "Short", "plug": "NBR20", "socket": "NBR20", "meters": 10, "amps": 20, "count": 4 },
    { "name": "Long", "plug": "NBR20", "socket": "NBR20", "meters": 40, "amps": 20, "count": 2 }
  ]
}
