{
  "sail": {
    "corners": [
      {
        "x": 0,
        "y": 0,
        "bow": {
          "depth": 100,
          "deepest_at": 50
        },
        "hem": 0
      },
      {
        "x": 2700,
        "y": 400,
        "bow": {
          "depth": 400,
          "deepest_at": 55
        },
        "hem": 0
      },
      {
        "x": 0,
        "y": 5800,
        "bow": {
          "depth": 60,
          "deepest_at": 60
        },
        "hem": 0
      }
    ]
  },
  "battens": [
    {
      "height": 220,
      "length": 900,
      "tilt": 0,
      "pocket_width": 50
    },
    {
      "height": 510,
      "length": 1000,
      "tilt": 0,
      "pocket_width": 50
    },
    {
      "height": 800,
      "length": 800,
      "tilt": 0,
      "pocket_width": 50
    }
  ],
  "cloth": {
    "width": 910,
    "overlap": 15
  },
  "first_seam": {
    "angle": 16,
    "offset": 0
  }
}
