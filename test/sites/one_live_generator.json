{
  "limits": { "load_percent": 80, "slack_meters": 2 },
  "connectors": { "single_phase": ["NBR20"] },
  "generators": [
    { "name": "Truck", "at": [0, 0], "phase_amps": 40, "phases": 1, "outlets": [{ "connector": "NBR20", "amps": 20, "count": 3 }] },
    { "name": "Portable", "at": [5, 0], "phase_amps": 10, "phases": 1, "outlets": [] }
  ],
  "equipment": [
    { "name": "Spare vocals", "at": [2, 0], "inlet": "NBR20", "amps": 4, "role": "backup_vocals" },
    { "name": "Lead vocals", "at": [3, 0], "inlet": "NBR20", "amps": 6, "role": "main_vocals" },
    { "name": "Mixer", "at": [4, 0], "inlet": "NBR20", "amps": 1, "role": "main_vocals" }
  ],
  "cables": [
    { "name": "Short", "plug": "NBR20", "socket": "NBR20", "meters": 10, "amps": 20, "count": 3 }
  ]
}
