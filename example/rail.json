{"notices": [
  {"route": "12", "text": "Buses replace trains after 22:00."},
  {"route": "12", "text": "The lift at Quay Street is open again.",
   "replaces": "The lift at Quay Street is closed."}
]}
