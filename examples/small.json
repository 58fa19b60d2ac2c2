{
  "components": [
    {"name": "sensor", "price": 18,
     "supplier_covers": [{"rights": ["phase detection"], "territory": "worldwide"}]},
    {"name": "tele lens", "price": 9}
  ],
  "features": [
    {"name": "autofocus", "uses": [{"right": "phase detection", "component": "sensor"}]},
    {"name": "stabilization", "uses": [{"right": "sensor shift", "component": "sensor"}]},
    {"name": "zoom", "adds": ["tele lens"],
     "uses": [{"right": "folded optics", "component": "tele lens"}]}
  ],
  "sales": [{"made_in": "IN", "sold_in": "US", "units": 1000000, "device_price": 600}],
  "licenses": [
    {"name": "Steady", "territory": "worldwide",
     "fees": [{"rights": ["phase detection"], "price": {"per_device": 0.10}},
              {"rights": ["sensor shift"], "price": {"per_device": 0.40}}]},
    {"name": "Periscope", "territory": "worldwide", "cap": 1.00,
     "fees": [{"rights": ["folded optics"], "price": {"percent_of_device": 0.2}}]}
  ],
  "reductions": [{"license": "Periscope", "relief": {"offset_percent": 50}}]
}
