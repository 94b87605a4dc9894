{
  "limits": { "load_percent": 80, "slack_meters": 2, "max_phase_gap_amps": 3.99 },
  "connectors": { "single_phase": ["NBR20"] },
  "generators": [
    { "name": "Truck", "at": [0, 0], "phase_amps": 20, "phases": 2, "outlets": [{ "connector": "NBR20", "amps": 20, "phase": 1, "count": 2 }, { "connector": "NBR20", "amps": 20, "phase": 2, "count": 2 }] }
  ],
  "equipment": [
    { "name": "Tower", "at": [3, 0], "inlet": "NBR20", "amps": 9 },
    { "name": "Guitar", "at": [4, 0], "inlet": "NBR20", "amps": 3 },
    { "name": "Cavaquinho", "at": [5, 0], "inlet": "NBR20", "amps": 2 }
  ],
  "cables": [
    { "name": "Short", "plug": "NBR20", "socket": "NBR20", "meters": 10, "amps": 20, "count": 3 }
  ]
}
