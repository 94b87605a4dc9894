{
  "limits": { "load_percent": 80, "slack_meters": 2, "max_cables_per_run": 3 },
  "connectors": { "single_phase": ["NBR20"], "three_phase": ["CEE32"] },
  "generators": [
    { "name": "Truck", "at": [0, 0], "phase_amps": 40, "outlets": [{ "connector": "CEE32", "amps": 32 }] },
    { "name": "Trailer", "at": [-100, 0], "phase_amps": 40, "outlets": [{ "connector": "CEE32", "amps": 32 }] }
  ],
  "boxes": [
    { "name": "East box", "at": [40, 0], "inlet": "CEE32", "amps": 32, "outlets": [{ "connector": "NBR20", "amps": 20, "phase": 1 }] },
    { "name": "West box", "at": [-140, 0], "inlet": "CEE32", "amps": 32, "outlets": [{ "connector": "NBR20", "amps": 20, "phase": 1 }] }
  ],
  "equipment": [
    { "name": "East tower", "at": [42, 0], "inlet": "NBR20", "amps": 5 },
    { "name": "West tower", "at": [-142, 0], "inlet": "NBR20", "amps": 5 }
  ],
  "cables": [
    { "name": "Long trunk", "plug": "CEE32", "socket": "CEE32", "meters": 25, "amps": 32, "count": 2 },
    { "name": "Short trunk", "plug": "CEE32", "socket": "CEE32", "meters": 10, "amps": 32, "count": 20 },
    { "name": "Lead", "plug": "NBR20", "socket": "NBR20", "meters": 5, "amps": 20, "count": 2 }
  ]
}
