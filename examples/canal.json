{
  "from": {"name": "Town Quay", "max_length": 60},
  "via": [
    {"type": "reach", "minutes": 50},
    {"type": "mooring", "name": "Mill Wharf", "max_length": 40},
    {"type": "reach", "minutes": 10},
    {"type": "lock", "name": "Mill Lock", "minutes": 25,
     "hours": ["mon-sat 09:00-12:00", "mon-sat 13:00-18:00"]},
    {"type": "reach", "minutes": 140},
    {"type": "mooring", "name": "Anglers' Jetty", "max_length": 15},
    {"type": "reach", "minutes": 20},
    {"type": "bridge", "name": "Station Bridge", "minutes": 5,
     "hours": ["10:00-10:15", "13:00-13:15", "16:30-16:45"]},
    {"type": "reach", "minutes": 110},
    {"type": "mooring", "name": "Grain Basin", "max_length": 80},
    {"type": "reach", "name": "Deep Cutting", "minutes": 150,
     "closures": [{"from": "2027-05-04T00:00", "until": "2027-05-04T08:00"}]},
    {"type": "lock", "name": "Harbour Lock", "minutes": 30, "hours": ["07:00-19:00"]},
    {"type": "reach", "minutes": 15}
  ],
  "to": {"name": "Old Harbour", "max_length": 110}
}
