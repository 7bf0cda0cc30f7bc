{
  "saves": [
    {"reader": "Ann", "path": ["Climb to the cottage", "Take the key", "Unlock it"]},
    {"reader": "Bo", "path": ["Follow the shore", "Wade in", "Go up"]},
    {"reader": "Cy", "path": ["Climb to the cottage", "Take the lamp", "Climb the outside ladder"]},
    {"reader": "Di", "path": ["Follow the shore", "Swim for the buoy"]}
  ]
}
