{
  "volts": 127,
  "limits": { "load_percent": 80, "slack_meters": 2, "max_drop_percent": 7, "max_cables_per_run": 1 },
  "connectors": { "single_phase": ["NBR20"] },
  "generators": [
    { "name": "Truck", "at": [0, 0], "phase_amps": 20, "phases": 1,
      "outlets": [{ "connector": "NBR20", "amps": 20 }, { "connector": "NBR20", "amps": 10 }] },
    { "name": "Portable", "at": [50, 40], "phase_amps": 6, "phases": 1,
      "outlets": [{ "connector": "NBR20", "amps": 6 }] }
  ],
  "boxes": [
    { "name": "Strip", "at": [35, 0], "inlet": "NBR20", "amps": 20,
      "outlets": [{ "connector": "NBR20", "amps": 20 }, { "connector": "NBR20", "amps": 10 }] }
  ],
  "equipment": [
    { "name": "Tower", "at": [38, 1], "inlet": "NBR20", "amps": 9, "max_drop_percent": 10 },
    { "name": "Mixer", "at": [35, 2], "inlet": "NBR20", "amps": 1.5, "role": "main_vocals", "max_drop_percent": 3 },
    { "name": "Backup PA", "at": [50, 38], "inlet": "NBR20", "amps": 4, "role": "backup_vocals" }
  ],
  "cables": [
    { "name": "Orange", "plug": "NBR20", "socket": "NBR20", "meters": 40, "amps": 20, "mm2": 2.5, "count": 2 },
    { "name": "Short", "plug": "NBR20", "socket": "NBR20", "meters": 6, "amps": 20, "mm2": 2.5, "count": 3 }
  ]
}
