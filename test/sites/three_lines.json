{
  "volts": 127,
  "limits": { "load_percent": 80, "slack_meters": 2 },
  "connectors": { "single_phase": ["NBR20", "PowerCON"], "three_phase": ["CEE63", "CEE32", "CEE16"] },
  "generators": [
    { "name": "Truck", "at": [0, 0], "phase_amps": 63,
      "outlets": [{ "connector": "CEE63", "amps": 63 }] }
  ],
  "boxes": [
    { "name": "Stage box", "at": [45, 0], "inlet": "CEE63", "amps": 63,
      "outlets": [{ "connector": "CEE32", "amps": 32 }, { "connector": "NBR20", "amps": 20, "phase": 1 }] },
    { "name": "Far box", "at": [65, 0], "inlet": "CEE32", "amps": 32,
      "outlets": [{ "connector": "CEE16", "amps": 16 }, { "connector": "PowerCON", "amps": 20, "phase": 2 }] }
  ],
  "equipment": [
    { "name": "Subwoofer rack", "at": [70, 0], "inlet": "CEE16", "amps": 5 },
    { "name": "Tower", "at": [45, 10], "inlet": "NBR20", "amps": 14 },
    { "name": "Delay", "at": [70, 5], "inlet": "PowerCON", "amps": 6.5 }
  ],
  "cables": [
    { "name": "Main", "plug": "CEE63", "socket": "CEE63", "meters": 50, "amps": 63, "mm2": 10 },
    { "name": "Trunk", "plug": "CEE32", "socket": "CEE32", "meters": 25, "amps": 32, "mm2": 4 },
    { "name": "Rack lead", "plug": "CEE16", "socket": "CEE16", "meters": 10, "amps": 16, "mm2": 2.5 },
    { "name": "Yellow", "plug": "NBR20", "socket": "NBR20", "meters": 20, "amps": 20, "mm2": 2.5 },
    { "name": "Blue lead", "plug": "PowerCON", "socket": "PowerCON", "meters": 15, "amps": 16, "mm2": 1.5 }
  ]
}
