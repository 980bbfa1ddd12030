{
  "outline": [[0, 0], [400, 0], [400, 600], [0, 600]],
  "cover": 40,
  "bars": [
    [56, 56], [200, 56], [344, 56], [344, 300],
    [344, 544], [200, 544], [56, 544], [56, 300]
  ],
  "bar_sizes": [16, 20, 25, 32, 40],
  "concrete": [[0, 0], [0.0005, 8.75], [0.001, 15], [0.0015, 18.75], [0.002, 20], [0.0035, 20]],
  "squash_strain": 0.002,
  "steel": [[0, 0], [0.002175, 435], [0.045, 435]],
  "member": {
    "lengths": [6000, 4500],
    "eccentricities": [20, 20],
    "concrete_modulus": 6000,
    "steel_modulus": 200000
  },
  "loads": [
    {"name": "gravity", "thrust": 4200, "mx": 90, "my": 60},
    {"name": "wind north", "thrust": 2400, "mx": 520, "my": 80},
    {"name": "wind east", "thrust": 1800, "mx": 210, "my": -300},
    {"name": "uplift", "thrust": -450, "mx": 120},
    {"name": "sway", "thrust": 2400, "mx": 520, "my": 80, "cmx": 0.4, "cmy": 0.6}
  ]
}
