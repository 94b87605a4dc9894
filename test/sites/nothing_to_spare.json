{
  "connectors": { "single_phase": ["NBR20", "CEE16"], "three_phase": ["CEE32", "CEE63"] },
  "generators": [
    { "name": "Generator 1", "at": [-102.6, 3.97], "phases": 1, "outlets": [{ "connector": "NBR20", "amps": 20, "phase": 1 }], "phase_amps": 8.35 },
    { "name": "Generator 2", "at": [-38.85, -7.85], "phases": 2, "outlets": [{ "connector": "NBR20", "amps": 20, "phase": 1 }, { "connector": "NBR20", "amps": 20, "phase": 2 }], "phase_amps": 11.06 },
    { "name": "Generator 3", "at": [35.94, 7.99], "phases": 3, "outlets": [{ "connector": "NBR20", "amps": 20, "phase": 3 }, { "connector": "NBR20", "amps": 20, "phase": 2 }, { "connector": "NBR20", "amps": 20, "phase": 1 }, { "connector": "CEE63", "amps": 63 }], "phase_amps": 41.84 }
  ],
  "boxes": [
    { "name": "Strip 1", "at": [-35.84, -12.77], "inlet": "NBR20", "amps": 16, "outlets": [{ "connector": "NBR20", "amps": 16, "count": 2, "phase": 1 }] },
    { "name": "Strip 2", "at": [-52.08, -7.86], "inlet": "NBR20", "amps": 16, "outlets": [{ "connector": "NBR20", "amps": 16, "count": 2 }] },
    { "name": "Strip 3", "at": [38.9, 0.29], "inlet": "NBR20", "amps": 16, "outlets": [{ "connector": "NBR20", "amps": 16, "count": 2 }] },
    { "name": "Strip 4", "at": [23.64, 1.58], "inlet": "NBR20", "amps": 16, "outlets": [{ "connector": "NBR20", "amps": 16, "count": 2, "phase": 1 }] },
    { "name": "Box 5", "at": [10.8, -17.78], "inlet": "CEE63", "amps": 63, "outlets": [{ "connector": "CEE32", "amps": 32 }, { "connector": "NBR20", "amps": 20, "phase": 2 }, { "connector": "NBR20", "amps": 20, "phase": 1 }, { "connector": "NBR20", "amps": 20, "phase": 3 }] }
  ],
  "equipment": [
    { "name": "Amplifier 1", "at": [-104.63, 0.14], "inlet": "NBR20", "amps": 6.26 },
    { "name": "Amplifier 2", "at": [-28.81, -18.99], "inlet": "NBR20", "amps": 6.24, "role": "main_vocals", "max_drop_percent": 3.26 },
    { "name": "Amplifier 3", "at": [-45.87, -19.51], "inlet": "NBR20", "amps": 5.29, "max_drop_percent": 3.48 },
    { "name": "Amplifier 4", "at": [-41.63, 0.57], "inlet": "NBR20", "amps": 1.32, "max_drop_percent": 3.71 },
    { "name": "Amplifier 5", "at": [-56.04, -17.28], "inlet": "NBR20", "amps": 1.68, "max_drop_percent": 2.28 },
    { "name": "Amplifier 6", "at": [44.15, 3.73], "inlet": "NBR20", "amps": 7.16, "max_drop_percent": 6.41 },
    { "name": "Amplifier 7", "at": [28.3, -11.54], "inlet": "NBR20", "amps": 1.19 },
    { "name": "Amplifier 8", "at": [33.95, 12.3], "inlet": "CEE16", "amps": 2.16, "max_drop_percent": 1.04 },
    { "name": "Amplifier 9", "at": [11.43, -7.24], "inlet": "CEE16", "amps": 1.08, "role": "backup_vocals" },
    { "name": "Amplifier 10", "at": [48.31, 2.81], "inlet": "NBR20", "amps": 5.18 },
    { "name": "Rack 11", "at": [1.43, -26.28], "inlet": "CEE32", "amps": 17.14 },
    { "name": "Amplifier 12", "at": [-3.38, -16.41], "inlet": "NBR20", "amps": 1.98, "max_drop_percent": 3.7 },
    { "name": "Amplifier 13", "at": [10.96, -29.43], "inlet": "NBR20", "amps": 9.81, "max_drop_percent": 3.33 },
    { "name": "Amplifier 14", "at": [7.53, -25.3], "inlet": "NBR20", "amps": 8.82 }
  ],
  "measured": [
    { "between": ["Amplifier 1", "Generator 1"], "meters": 16.34 },
    { "between": ["Strip 2", "Strip 1"], "meters": 28.97 },
    { "between": ["Strip 3", "Amplifier 7"], "meters": 15.9 },
    { "between": ["Strip 4", "Amplifier 9"], "meters": 27.07 },
    { "between": ["Generator 3", "Box 5"], "meters": 36.02 }
  ],
  "limits": { "load_percent": 75, "slack_meters": 1.5, "max_phase_gap_amps": 5.1, "max_path_meters": 120.0, "max_cables_per_run": 2, "max_drop_percent": 6.41 },
  "cables": [
    { "name": "NBR20-NBR20 20m 10A 1.5", "plug": "NBR20", "socket": "NBR20", "meters": 20.0, "amps": 10, "count": 2, "mm2": 1.5 },
    { "name": "NBR20-NBR20 20m 20A 2.5", "plug": "NBR20", "socket": "NBR20", "meters": 20.0, "amps": 20, "count": 3, "mm2": 2.5 },
    { "name": "NBR20-NBR20 20m 20A 4", "plug": "NBR20", "socket": "NBR20", "meters": 20.0, "amps": 20, "count": 2, "mm2": 4 },
    { "name": "NBR20-NBR20 50m 10A 1.5", "plug": "NBR20", "socket": "NBR20", "meters": 50.0, "amps": 10, "count": 2, "mm2": 1.5 },
    { "name": "NBR20-NBR20 20m 10A 2.5", "plug": "NBR20", "socket": "NBR20", "meters": 20.0, "amps": 10, "count": 2, "mm2": 2.5 },
    { "name": "NBR20-NBR20 20m 10A 4", "plug": "NBR20", "socket": "NBR20", "meters": 20.0, "amps": 10, "count": 3, "mm2": 4 },
    { "name": "NBR20-CEE16 0.5m 10A 2.5", "plug": "NBR20", "socket": "CEE16", "meters": 0.5, "amps": 10, "count": 1, "mm2": 2.5 },
    { "name": "NBR20-NBR20 50m 10A 4", "plug": "NBR20", "socket": "NBR20", "meters": 50.0, "amps": 10, "count": 1, "mm2": 4 },
    { "name": "NBR20-NBR20 50m 10A 2.5", "plug": "NBR20", "socket": "NBR20", "meters": 50.0, "amps": 10, "count": 1, "mm2": 2.5 },
    { "name": "NBR20-CEE16 0.5m 10A 4", "plug": "NBR20", "socket": "CEE16", "meters": 0.5, "amps": 10, "count": 1, "mm2": 4 },
    { "name": "CEE63-CEE63 50m 63A 16", "plug": "CEE63", "socket": "CEE63", "meters": 50.0, "amps": 63, "count": 1, "mm2": 16 },
    { "name": "CEE32-CEE32 20m 32A 10", "plug": "CEE32", "socket": "CEE32", "meters": 20.0, "amps": 32, "count": 1, "mm2": 10 },
    { "name": "NBR20-NBR20 50m 20A 4", "plug": "NBR20", "socket": "NBR20", "meters": 50.0, "amps": 20, "count": 1, "mm2": 4 }
  ],
  "volts": 127
}
