{
  "limits": { "load_percent": 80, "slack_meters": 2 },
  "connectors": { "single_phase": ["NBR20", "CEE16", "CEE32"] },
  "generators": [
    { "name": "Truck", "at": [0, 0], "phase_amps": 20, "phases": 1, "outlets": [{ "connector": "NBR20", "amps": 20 }] },
    { "name": "Portable", "at": [57, 0], "phase_amps": 20, "phases": 1, "outlets": [{ "connector": "CEE16", "amps": 16 }] }
  ],
  "equipment": [
    { "name": "Tower", "at": [60, 0], "inlet": "NBR20", "amps": 6 }
  ],
  "cables": [
    { "name": "Short", "plug": "NBR20", "socket": "NBR20", "meters": 5, "amps": 20 },
    { "name": "Long", "plug": "NBR20", "socket": "NBR20", "meters": 25, "amps": 20 }
  ]
}
