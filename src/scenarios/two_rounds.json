{
  "histories": {
    "vene-0": {
      "passages": [],
      "blockages": [
        {
          "at": "2025-01-13T06:00:00.000Z",
          "obstacle": "scooter"
        }
      ]
    },
    "vene-1": {
      "passages": [],
      "blockages": [
        {
          "at": "2025-01-13T07:00:00.000Z",
          "obstacle": "scooter"
        }
      ]
    }
  },
  "holds": {
    "uus-1": {
      "stet_version": 2,
      "list": [
        {
          "by": "Jaan",
          "at": "2025-01-13T07:30:00.000Z",
          "note": "gas leak"
        },
        {
          "by": "Mari",
          "at": "2025-01-13T08:00:00.000Z"
        }
      ]
    }
  },
  "rounds": [
    {
      "robot": "R12",
      "sent_at": "2025-01-13T08:45:00.000Z",
      "stops": [
        {
          "stretch": "vene-0",
          "junction": "market",
          "route": [
            "pikk-1"
          ]
        }
      ],
      "home": [
        "pikk-1"
      ],
      "depot": "Hub",
      "meters": 200
    },
    {
      "robot": "R40",
      "sent_at": "2025-01-13T08:55:00.000Z",
      "stops": [
        {
          "stretch": "vene-1",
          "junction": "market",
          "route": [
            "pikk-1"
          ]
        }
      ],
      "home": [
        "pikk-1"
      ],
      "depot": "Hub",
      "meters": 200
    }
  ]
}
