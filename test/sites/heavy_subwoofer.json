{
  "limits": { "load_percent": 80, "slack_meters": 2 },
  "connectors": { "single_phase": ["NBR20"] },
  "generators": [
    { "name": "Truck", "at": [0, 0], "phase_amps": 10, "phases": 1, "outlets": [{ "connector": "NBR20", "amps": 20, "count": 2 }] },
    { "name": "Portable", "at": [5, 0], "phase_amps": 10, "phases": 1, "outlets": [{ "connector": "NBR20", "amps": 20 }] }
  ],
  "equipment": [
    { "name": "Subwoofer", "at": [3, 0], "inlet": "NBR20", "amps": 8.01 },
    { "name": "Cavaquinho", "at": [4, 0], "inlet": "NBR20", "amps": 2 }
  ],
  "cables": [
    { "name": "Short", "plug": "NBR20", "socket": "NBR20", "meters": 10, "amps": 20, "count": 2 }
  ]
}
