{
  "budgets": [
    {
      "name": "decoder",
      "pictures": [{"points": 30}, {"when": {"width": {"min": 1921}}, "points": 50}],
      "sounds": [{"points": 10}, {"when": {"channels": {"min": 3}}, "points": 20}],
      "subtitles": [{"when": {"formats": ["imsc_image"]}, "points": 15}]
    },
    {"name": "network", "counts_kbps": true}
  ],
  "families": [
    {
      "name": "basic",
      "abilities": {
        "pictures": [{"codec": "h264", "max_width": 1920, "max_height": 1080, "max_frame_rate": 50}],
        "sounds": [{"codec": "aac", "max_channels": 2}],
        "subtitles": ["ttml"],
        "switches": ["size"]
      },
      "limits": {"network": 12000}
    },
    {
      "name": "aurora",
      "inherits": "basic",
      "abilities": {"sounds": [{"codec": "eac3", "max_channels": 6}], "switches": ["frame_rate"]},
      "limits": {"decoder": 100, "network": 25000},
      "models": [
        {
          "name": "A50",
          "abilities": {
            "pictures": [
              {
                "codec": "hevc", "max_width": 3840, "max_height": 2160, "max_frame_rate": 60,
                "max_bit_depth": 10, "ranges": ["sdr", "hlg"]
              }
            ],
            "switches": ["codec", "range", "bit_depth"]
          },
          "faults": [
            {
              "name": "subtitles freeze a 4K picture",
              "since": "3.2",
              "fixed_in": "3.10",
              "picture": {"width": {"min": 1921}},
              "subtitle": {}
            },
            {
              "name": "a change of frame rate blanks the screen under subtitles",
              "fixed_in": "3.10",
              "subtitle": {},
              "switches": ["frame_rate"]
            }
          ]
        },
        {"name": "A90", "inherits": "A50", "limits": {"decoder": 130}}
      ]
    }
  ]
}
