{
  "limits": { "load_percent": 80, "slack_meters": 2 },
  "connectors": { "single_phase": ["NBR20"] },
  "generators": [
    { "name": "Truck", "at": [0, 0], "phase_amps": 20, "phases": 1, "outlets": [{ "connector": "NBR20", "amps": 20 }] },
    { "name": "Portable", "at": [40, 0], "phase_amps": 20, "phases": 1, "outlets": [{ "connector": "NBR20", "amps": 20 }] }
  ],
  "boxes": [
    { "name": "Strip", "at": [8, 0], "inlet": "NBR20", "amps": 20, "outlets": [{ "connector": "NBR20", "amps": 20, "count": 2 }] }
  ],
  "equipment": [
    { "name": "Lead vocals", "at": [10, 0], "inlet": "NBR20", "amps": 6, "role": "main_vocals" },
    { "name": "Tower", "at": [8, 12.5], "inlet": "NBR20", "amps": 5 },
    { "name": "Spare vocals", "at": [41, 0], "inlet": "NBR20", "amps": 4, "role": "backup_vocals" }
  ],
  "cables": [
    { "name": "Stub", "plug": "NBR20", "socket": "NBR20", "meters": 3, "amps": 20 },
    { "name": "Short", "plug": "NBR20", "socket": "NBR20", "meters": 5, "amps": 20 },
    { "name": "Medium", "plug": "NBR20", "socket": "NBR20", "meters": 10, "amps": 20 },
    { "name": "Long", "plug": "NBR20", "socket": "NBR20", "meters": 20, "amps": 20 }
  ],
  "measured": []
}
