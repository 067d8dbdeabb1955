{
  "block": "Weka Gully",
  "rig": {
    "tower_height": 22,
    "cable": 400,
    "rigging": 60,
    "sag_percent": 6,
    "clearance": 2,
    "stream_clearance": 12,
    "lateral_reach": 25
  },
  "towers": [
    {"name": "Skid 1", "x": 1652045, "y": 5421255},
    {"name": "Skid 2", "x": 1652105, "y": 5421265},
    {"name": "Skid 3", "x": 1652205, "y": 5421265},
    {"name": "Skid 4", "x": 1652305, "y": 5421255},
    {"name": "Skid 5", "x": 1652365, "y": 5421245}
  ],
  "anchors": [
    {"name": "A1", "x": 1652005, "y": 5421205, "height": 10, "approved": true},
    {"name": "A2", "x": 1652005, "y": 5421135, "height": 10, "approved": true},
    {"name": "A3", "x": 1652005, "y": 5421065, "height": 10, "approved": true},
    {"name": "A4", "x": 1652025, "y": 5421015, "height": 10, "approved": true},
    {"name": "A5", "x": 1652065, "y": 5421015, "height": 10, "approved": true},
    {"name": "A6", "x": 1652105, "y": 5421015, "height": 10, "approved": true},
    {"name": "A7", "x": 1652145, "y": 5421015, "height": 10, "approved": true},
    {"name": "A8", "x": 1652185, "y": 5421015, "height": 10, "approved": true},
    {"name": "A9", "x": 1652225, "y": 5421015, "height": 10, "approved": true},
    {"name": "A10", "x": 1652265, "y": 5421015, "height": 10, "approved": false},
    {"name": "A11", "x": 1652305, "y": 5421015, "height": 10, "approved": true},
    {"name": "A12", "x": 1652345, "y": 5421015, "height": 10, "approved": true},
    {"name": "A13", "x": 1652385, "y": 5421015, "height": 10, "approved": true},
    {"name": "A14", "x": 1652395, "y": 5421055, "height": 10, "approved": true},
    {"name": "A15", "x": 1652395, "y": 5421135, "height": 10, "approved": true},
    {"name": "A16", "x": 1652395, "y": 5421195, "height": 10, "approved": true}
  ],
  "streams": [
    {"name": "Weka Creek", "buffer": 5, "path": [
      [1652000, 5421130],
      [1652050, 5421144],
      [1652100, 5421152],
      [1652150, 5421148],
      [1652200, 5421136],
      [1652250, 5421121],
      [1652300, 5421110],
      [1652350, 5421109],
      [1652400, 5421118]
    ]}
  ]
}
