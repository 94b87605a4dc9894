{
  "volts": 127,
  "limits": { "load_percent": 80, "slack_meters": 2, "max_cables_per_run": 2, "max_drop_percent": 2 },
  "connectors": { "single_phase": ["NBR20"] },
  "generators": [
    { "name": "Truck", "at": [0, 0], "phase_amps": 32, "phases": 1, "outlets": [{ "connector": "NBR20", "amps": 20 }] },
    { "name": "Inverter", "at": [40, 0], "phase_amps": 10, "phases": 1, "outlets": [{ "connector": "NBR20", "amps": 10 }] }
  ],
  "equipment": [
    { "name": "Cavaquinho", "at": [5, 0], "inlet": "NBR20", "amps": 3, "generator": "Inverter" }
  ],
  "cables": [
    { "name": "Short", "plug": "NBR20", "socket": "NBR20", "meters": 10, "amps": 20, "mm2": 1.5 },
    { "name": "Long", "plug": "NBR20", "socket": "NBR20", "meters": 40, "amps": 20, "mm2": 1.5 },
    { "name": "Heavy", "plug": "NBR20", "socket": "NBR20", "meters": 50, "amps": 20, "mm2": 4 }
  ]
}
