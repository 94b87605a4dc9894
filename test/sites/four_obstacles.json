{
  "limits": { "load_percent": 80, "slack_meters": 2 },
  "connectors": { "single_phase": ["NBR20", "PowerCON"] },
  "generators": [
    { "name": "Truck", "at": [0, 0], "phase_amps": 20, "phases": 1, "outlets": [{ "connector": "NBR20", "amps": 20, "count": 3 }] }
  ],
  "equipment": [
    { "name": "Lead vocals", "at": [3, 0], "inlet": "NBR20", "amps": 17, "role": "main_vocals" },
    { "name": "Spare vocals", "at": [4, 0], "inlet": "NBR20", "amps": 4, "role": "backup_vocals" },
    { "name": "Cavaquinho", "at": [5, 0], "inlet": "PowerCON", "amps": 3 }
  ],
  "cables": [
    { "name": "Short", "plug": "NBR20", "socket": "NBR20", "meters": 10, "amps": 20, "count": 3 }
  ]
}
