{"notices": [
  {"route": "12", "text": "Buses replace trains\nafter 22:00. "},
  {"route": "12", "text": "The lift at  Quay Street is closed."}
]}
