{
  "feeds": [
    {"name": "rail", "url": "http://127.0.0.1:9000/rail.json"},
    {"name": "bus", "url": "http://127.0.0.1:9000/bus.json"}
  ],
  "seconds_between_polls": 1
}
