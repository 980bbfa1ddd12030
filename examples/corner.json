{
  "outline": [[0, 0], [700, 0], [700, 250], [250, 250], [250, 600], [0, 600]],
  "cover": 35,
  "bars": [
    [50, 50], [200, 50], [425, 50], [650, 50], [650, 200], [425, 200],
    [200, 200], [200, 550], [50, 550], [50, 200], [50, 375], [200, 375]
  ],
  "bar_sizes": [12.7, 15.875, 19.05, 22.225, 25.4, 32.26],
  "concrete": [[0, 0], [0.0005, 8.75], [0.001, 15], [0.0015, 18.75], [0.002, 20], [0.0038, 17]],
  "steel": [[0, 0], [0.0018, 360], [0.05, 400]],
  "loads": [
    {"name": "gravity", "thrust": 3600, "mx": 60, "my": 60},
    {"name": "closing", "thrust": 1500, "mx": 230, "my": 260},
    {"name": "opening", "thrust": 600, "mx": -220, "my": -180}
  ]
}
