{
  "volts": 127,
  "limits": { "load_percent": 80, "slack_meters": 2, "max_drop_percent": 5 },
  "connectors": { "single_phase": ["NBR20"] },
  "generators": [
    { "name": "Truck", "at": [0, 0], "phase_amps": 32, "phases": 1,
      "outlets": [{ "connector": "NBR20", "amps": 16 }, { "connector": "NBR20", "amps": 10 }] }
  ],
  "equipment": [
    { "name": "Tower", "at": [45, 0], "inlet": "NBR20", "amps": 10 },
    { "name": "Cavaquinho", "at": [-45, 0], "inlet": "NBR20", "amps": 3 }
  ],
  "cables": [
    { "name": "Orange", "plug": "NBR20", "socket": "NBR20", "meters": 50, "amps": 20, "mm2": 2.5, "count": 1 },
    { "name": "Heavy", "plug": "NBR20", "socket": "NBR20", "meters": 50, "amps": 20, "mm2": 4 },
    { "name": "Reel", "plug": "NBR20", "socket": "NBR20", "meters": 100, "amps": 20, "mm2": 6 }
  ]
}
