{
  "volts": 127,
  "limits": { "load_percent": 80, "slack_meters": 2, "max_phase_gap_amps": 4, "max_path_meters": 50, "max_drop_percent": 1 },
  "connectors": { "single_phase": ["NBR20"], "three_phase": ["CEE32"] },
  "generators": [
    { "name": "Truck", "at": [0, 0], "phase_amps": 40, "phases": 2, "outlets": [{ "connector": "NBR20", "amps": 20, "phase": 1, "count": 2 }] }
  ],
  "boxes": [
    { "name": "Corner box", "at": [5, 0], "inlet": "CEE32", "amps": 32, "outlets": [{ "connector": "NBR20", "amps": 20, "phase": 1 }] }
  ],
  "equipment": [
    { "name": "Cavaquinho", "at": [8, 0], "inlet": "NBR20", "amps": 5 },
    { "name": "Tower", "at": [49, 0], "inlet": "NBR20", "amps": 5 }
  ],
  "cables": [
    { "name": "Short", "plug": "NBR20", "socket": "NBR20", "meters": 10, "amps": 20, "count": 1, "mm2": 1.5 }
  ]
}
