{
  "volts": 220,
  "limits": { "load_percent": 80, "slack_meters": 2, "max_drop_percent": 3.6 },
  "connectors": { "single_phase": ["NBR20"] },
  "generators": [
    { "name": "Portable", "at": [0, 0], "phase_amps": 20, "phases": 1,
      "outlets": [{ "connector": "NBR20", "amps": 20 }] }
  ],
  "equipment": [
    { "name": "Tower", "at": [30, 0], "inlet": "NBR20", "amps": 11 }
  ],
  "cables": [
    { "name": "Yellow", "plug": "NBR20", "socket": "NBR20", "meters": 20, "amps": 20, "mm2": 2.5, "count": 2 }
  ]
}
