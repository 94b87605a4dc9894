{
  "limits": {
    "load_percent": 80,
    "slack_meters": 2,
    "max_phase_gap_amps": 5,
    "max_path_meters": 150,
    "max_cables_per_run": 3
  },
  "connectors": { "single_phase": ["NBR20", "PowerCON"], "three_phase": ["CEE32"] },
  "generators": [
    { "name": "North generator", "at": [60, 20], "phase_amps": 40,
      "outlets": [{ "connector": "CEE32", "amps": 32, "count": 2 }] },
    { "name": "South generator", "at": [210, 20], "phase_amps": 40,
      "outlets": [{ "connector": "CEE32", "amps": 32, "count": 2 }] }
  ],
  "boxes": [
    { "name": "Bakery box", "at": [40, 0], "inlet": "CEE32", "amps": 32,
      "outlets": [
        { "connector": "NBR20", "amps": 20, "phase": 1 },
        { "connector": "NBR20", "amps": 20, "phase": 2 },
        { "connector": "NBR20", "amps": 20, "phase": 3 }
      ] },
    { "name": "Stage box", "at": [120, 0], "inlet": "CEE32", "amps": 32,
      "outlets": [
        { "connector": "CEE32", "amps": 32 },
        { "connector": "NBR20", "amps": 20, "phase": 1 },
        { "connector": "NBR20", "amps": 20, "phase": 2 },
        { "connector": "NBR20", "amps": 20, "phase": 3 }
      ] },
    { "name": "Church box", "at": [170, 0], "inlet": "CEE32", "amps": 32,
      "outlets": [
        { "connector": "NBR20", "amps": 20, "phase": 1 },
        { "connector": "NBR20", "amps": 20, "phase": 2 },
        { "connector": "NBR20", "amps": 20, "phase": 3 }
      ] },
    { "name": "Square box", "at": [250, 0], "inlet": "CEE32", "amps": 32,
      "outlets": [
        { "connector": "NBR20", "amps": 20, "phase": 1 },
        { "connector": "NBR20", "amps": 20, "phase": 2 },
        { "connector": "NBR20", "amps": 20, "phase": 3 }
      ] },
    { "name": "Stage strip", "at": [128, 2], "inlet": "NBR20", "amps": 10,
      "outlets": [{ "connector": "NBR20", "amps": 10, "count": 4 }] }
  ],
  "equipment": [
    { "name": "Tower 1", "at": [0, 0], "inlet": "NBR20", "amps": 8 },
    { "name": "Tower 2", "at": [40, 6], "inlet": "NBR20", "amps": 8 },
    { "name": "Tower 3", "at": [80, 0], "inlet": "NBR20", "amps": 8 },
    { "name": "Mixer", "at": [128, 4], "inlet": "NBR20", "amps": 1.5, "role": "main_vocals" },
    { "name": "Puxador amp", "at": [130, 2], "inlet": "PowerCON", "amps": 6, "role": "main_vocals" },
    { "name": "Backup PA", "at": [138, 2], "inlet": "PowerCON", "amps": 7, "role": "backup_vocals" },
    { "name": "Cavaquinho", "at": [126, 4], "inlet": "NBR20", "amps": 2.5 },
    { "name": "Violão", "at": [124, 4], "inlet": "NBR20", "amps": 3 },
    { "name": "Subwoofer rack", "at": [115, 0], "inlet": "CEE32", "amps": 9 },
    { "name": "Tower 4", "at": [180, 0], "inlet": "NBR20", "amps": 8 },
    { "name": "Tower 5", "at": [220, 6], "inlet": "NBR20", "amps": 8 },
    { "name": "Tower 6", "at": [260, 0], "inlet": "NBR20", "amps": 8 },
    { "name": "Tower 7", "at": [295, 6], "inlet": "NBR20", "amps": 11 }
  ],
  "cables": [
    { "name": "Trunk 50", "plug": "CEE32", "socket": "CEE32", "meters": 50, "amps": 32, "count": 4 },
    { "name": "Trunk 25", "plug": "CEE32", "socket": "CEE32", "meters": 25, "amps": 32, "count": 4 },
    { "name": "Trunk 10", "plug": "CEE32", "socket": "CEE32", "meters": 10, "amps": 32, "count": 3 },
    { "name": "Orange", "plug": "NBR20", "socket": "NBR20", "meters": 50, "amps": 20, "count": 4 },
    { "name": "Yellow", "plug": "NBR20", "socket": "NBR20", "meters": 20, "amps": 20, "count": 6 },
    { "name": "Black", "plug": "NBR20", "socket": "NBR20", "meters": 10, "amps": 10, "count": 6 },
    { "name": "Blue lead", "plug": "NBR20", "socket": "PowerCON", "meters": 5, "amps": 16, "count": 2 }
  ],
  "measured": [{ "between": ["North generator", "Stage box"], "meters": 95 }]
}
