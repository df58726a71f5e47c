{
  "junctions": [
    {"name": "Sapins", "x": 1, "y": 7, "altitude": 1100, "village": true},
    {"name": "Roche", "x": 6, "y": 7, "altitude": 1250, "village": true},
    {"name": "Alpage", "x": 0, "y": 3, "altitude": 1950},
    {"name": "Mont Clair", "x": 1, "y": 0, "altitude": 2700},
    {"name": "Col du Loup", "x": 3, "y": 1, "altitude": 2450},
    {"name": "Larches", "x": 2, "y": 4, "altitude": 1700},
    {"name": "Moulin", "x": 3, "y": 7, "altitude": 1150},
    {"name": "Lac Noir", "x": 4, "y": 4, "altitude": 1750},
    {"name": "Aiguille", "x": 5, "y": 0, "altitude": 2900},
    {"name": "Refuge", "x": 6, "y": 3, "altitude": 2100}
  ],
  "lifts": [
    {"name": "Sapins gondola", "from": "Sapins", "to": "Alpage", "closes": "16:30", "queue_minutes": 5, "ride_minutes": 9},
    {"name": "Clair chair", "from": "Alpage", "to": "Mont Clair", "closes": "16:15", "queue_minutes": 8, "ride_minutes": 11},
    {"name": "Loup chair", "from": "Lac Noir", "to": "Col du Loup", "closes": "16:00", "queue_minutes": 12, "ride_minutes": 10},
    {"name": "Moulin drag", "from": "Moulin", "to": "Lac Noir", "closes": "15:30", "queue_minutes": 3, "ride_minutes": 8},
    {"name": "Roche gondola", "from": "Roche", "to": "Refuge", "closes": "16:30", "queue_minutes": 10, "ride_minutes": 12},
    {"name": "Aiguille cable car", "from": "Refuge", "to": "Aiguille", "closes": "15:45", "queue_minutes": 20, "ride_minutes": 6}
  ],
  "runs": [
    {"name": "Chamois", "from": "Mont Clair", "to": "Larches", "difficulty": "black", "minutes": 9},
    {"name": "Ridge", "from": "Mont Clair", "to": "Col du Loup", "difficulty": "blue", "minutes": 7},
    {"name": "Wolf", "from": "Col du Loup", "to": "Larches", "difficulty": "blue", "minutes": 12},
    {"name": "Meadow", "from": "Alpage", "to": "Larches", "difficulty": "green", "minutes": 10},
    {"name": "Forest", "from": "Larches", "to": "Sapins", "difficulty": "green", "minutes": 15},
    {"name": "Millrace", "from": "Larches", "to": "Moulin", "difficulty": "red", "minutes": 8},
    {"name": "Lakeside", "from": "Col du Loup", "to": "Lac Noir", "difficulty": "blue", "minutes": 9},
    {"name": "Couloir", "from": "Aiguille", "to": "Lac Noir", "difficulty": "black", "minutes": 8},
    {"name": "Glacier", "from": "Aiguille", "to": "Refuge", "difficulty": "blue", "minutes": 14},
    {"name": "Traverse", "from": "Refuge", "to": "Lac Noir", "difficulty": "blue", "minutes": 7},
    {"name": "Pasture", "from": "Refuge", "to": "Roche", "difficulty": "blue", "minutes": 16},
    {"name": "Gorge", "from": "Lac Noir", "to": "Roche", "difficulty": "red", "minutes": 11}
  ]
}
