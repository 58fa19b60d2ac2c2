{
  "components": [
    {"name": "sensor", "price": 18.00,
     "supplier_covers": [{"rights": ["phase autofocus"], "territory": "worldwide"}]},
    {"name": "main lens", "price": 4.50},
    {"name": "actuator", "price": 3.20,
     "supplier_covers": [{"rights": ["lens shift"], "territory": {"countries": ["CN", "IN"]}}]},
    {"name": "tele lens", "price": 9.30}
  ],
  "features": [
    {"name": "autofocus", "uses": [{"right": "phase autofocus", "component": "sensor"}]},
    {"name": "stabilization", "adds": ["actuator"],
     "uses": [{"right": "lens shift", "component": "actuator"},
              {"right": "gyro control", "component": "actuator"}]},
    {"name": "second lens", "adds": ["tele lens"],
     "uses": [{"right": "folded optics", "component": "tele lens"},
              {"right": "image fusion", "component": "sensor"}]}
  ],
  "sales": [
    {"made_in": "CN", "sold_in": "US", "units": 2000000, "device_price": 699},
    {"made_in": "IN", "sold_in": "IN", "units": 3000000, "device_price": 349}
  ],
  "licenses": [
    {"name": "Steadyshift", "territory": "worldwide",
     "fees": [{"rights": ["lens shift"], "price": {"percent_of_components": 5}},
              {"rights": ["gyro control"], "price": {"per_device": 0.12}}]},
    {"name": "Imaging Pool", "pool": true, "territory": {"countries": ["US", "CN"]},
     "fees": [{"rights": ["phase autofocus", "gyro control", "image fusion"],
               "price": {"percent_of_module": 1.2}}]},
    {"name": "Periscope", "territory": "worldwide", "floor": 0.60, "cap": 1.00,
     "fees": [{"rights": ["folded optics"], "price": {"percent_of_device": 0.18}}]}
  ],
  "reductions": [
    {"license": "Steadyshift", "stacked_with": ["Imaging Pool"], "relief": {"percent_off": 25}},
    {"license": "Periscope", "relief": {"offset_percent": 50}}
  ]
}
