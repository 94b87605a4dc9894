{
  "limits": { "load_percent": 80, "slack_meters": 2, "max_cables_per_run": 3 },
  "connectors": { "single_phase": ["NBR20"] },
  "generators": [
    { "name": "Truck", "at": [0, 0], "phase_amps": 20, "phases": 1, "outlets": [{ "connector": "NBR20", "amps": 20 }] },
    { "name": "Portable", "at": [-100, 0], "phase_amps": 20, "phases": 1, "outlets": [{ "connector": "NBR20", "amps": 20 }] }
  ],
  "equipment": [
    { "name": "East tower", "at": [40, 0], "inlet": "NBR20", "amps": 5 },
    { "name": "West tower", "at": [-140, 0], "inlet": "NBR20", "amps": 5 }
  ],
  "cables": [
    { "name": "Long", "plug": "NBR20", "socket": "NBR20", "meters": 25, "amps": 20, "count": 2 },
    { "name": "Short", "plug": "NBR20", "socket": "NBR20", "meters": 10, "amps": 20, "count": 20 }
  ]
}
