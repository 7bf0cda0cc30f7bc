{"saves": [{"reader": "Ann", "path": ["Climb"]}]}
