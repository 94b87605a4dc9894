{
  "limits": { "load_percent": 80, "slack_meters": 2 },
  "connectors": { "single_phase": ["NBR20"], "three_phase": ["CEE32"] },
  "generators": [
    { "name": "Truck", "at": [0, 0], "phase_amps": 40,
      "outlets": [{ "connector": "CEE32", "amps": 32 }] },
    { "name": "Portable", "at": [60, 10], "phase_amps": 20, "phases": 1,
      "outlets": [{ "connector": "NBR20", "amps": 20 }] }
  ],
  "boxes": [
    { "name": "Corner box", "at": [45, 0], "inlet": "CEE32", "amps": 32,
      "outlets": [
        { "connector": "NBR20", "amps": 20, "phase": 1, "count": 2 },
        { "connector": "NBR20", "amps": 20, "phase": 2, "count": 2 },
        { "connector": "NBR20", "amps": 20, "phase": 3, "count": 2 }
      ] }
  ],
  "equipment": [
    { "name": "Lead vocals", "at": [50, 0], "inlet": "NBR20", "amps": 6, "role": "main_vocals" },
    { "name": "Spare vocals", "at": [55, 10], "inlet": "NBR20", "amps": 4, "role": "backup_vocals" },
    { "name": "Cavaquinho", "at": [48, 4], "inlet": "NBR20", "amps": 3.5 },
    { "name": "Subwoofer", "at": [30, 0], "inlet": "NBR20", "amps": 10 },
    { "name": "Far speakers", "at": [75, 0], "inlet": "NBR20", "amps": 9 }
  ],
  "cables": [
    { "name": "Trunk", "plug": "CEE32", "socket": "CEE32", "meters": 25, "amps": 32, "count": 2 },
    { "name": "Long", "plug": "NBR20", "socket": "NBR20", "meters": 25, "amps": 20, "count": 3 },
    { "name": "Short", "plug": "NBR20", "socket": "NBR20", "meters": 10, "amps": 10, "count": 3 }
  ]
}
