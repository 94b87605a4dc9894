{
  "limits": { "load_percent": 80, "slack_meters": 2, "max_cables_per_run": 1 },
  "connectors": { "single_phase": ["NBR20"] },
  "generators": [
    { "name": "Truck", "at": [0, 0], "phase_amps": 20, "phases": 2, "outlets": [{ "connector": "NBR20", "amps": 20, "phase": 1 }, { "connector": "NBR20", "amps": 10, "phase": 2 }] },
    { "name": "Portable", "at": [60, 0], "phase_amps": 10, "phases": 1, "outlets": [{ "connector": "NBR20", "amps": 20 }] },
    { "name": "Reserve", "at": [300, 0], "phase_amps": 10, "phases": 1, "outlets": [{ "connector": "NBR20", "amps": 20 }] }
  ],
  "boxes": [
    { "name": "Strip", "at": [20, 0], "inlet": "NBR20", "amps": 16, "outlets": [{ "connector": "NBR20", "amps": 10 }, { "connector": "NBR20", "amps": 5 }] }
  ],
  "equipment": [
    { "name": "Tower", "at": [-20, 0], "inlet": "NBR20", "amps": 9 },
    { "name": "Lead vocals", "at": [22, 0], "inlet": "NBR20", "amps": 5, "role": "main_vocals" },
    { "name": "Mixer", "at": [20, 7], "inlet": "NBR20", "amps": 1.5, "role": "main_vocals" },
    { "name": "Spare vocals", "at": [57, 0], "inlet": "NBR20", "amps": 4, "role": "backup_vocals" }
  ],
  "cables": [
    { "name": "Long", "plug": "NBR20", "socket": "NBR20", "meters": 25, "amps": 20, "count": 2 },
    { "name": "Short", "plug": "NBR20", "socket": "NBR20", "meters": 10, "amps": 20, "count": 1 },
    { "name": "Lead", "plug": "NBR20", "socket": "NBR20", "meters": 5, "amps": 20, "count": 2 }
  ]
}
