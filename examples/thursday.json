{
  "samples": [
    {
      "name": "polyolefin", "group": "Okafor",
      "experiments": [
        {"name": "proton", "nucleus": "1H", "temperature": 90, "minutes": 10},
        {"name": "carbon", "nucleus": "13C", "temperature": 90, "minutes": 180}
      ]
    },
    {
      "name": "Pd catalyst", "group": "Tanaka", "allowed": {"low": -273, "high": 40},
      "experiments": [
        {"name": "phosphorus", "nucleus": "31P", "temperature": 25, "minutes": 40},
        {"name": "cold proton", "nucleus": "1H", "temperature": -40, "minutes": 20},
        {"name": "cold phosphorus", "nucleus": "31P", "temperature": -40, "minutes": 60}
      ]
    },
    {
      "name": "kinase", "group": "Lindqvist", "allowed": {"low": 4, "high": 30}, "spoils_at": 780,
      "experiments": [
        {"name": "HSQC", "nucleus": "15N", "temperature": 20, "minutes": 120},
        {"name": "melt", "nucleus": "1H", "temperature": 45, "minutes": 30}
      ]
    },
    {
      "name": "alkaloid", "group": "Moreau",
      "experiments": [
        {"name": "COSY", "nucleus": "1H", "temperature": 25, "minutes": 25},
        {"name": "carbon", "nucleus": "13C", "temperature": 25, "minutes": 240},
        {"name": "NOESY", "nucleus": "1H", "temperature": 25, "minutes": 90}
      ]
    },
    {
      "name": "fluoroarene", "group": "Tanaka",
      "experiments": [
        {"name": "fluorine", "nucleus": "19F", "temperature": 25, "minutes": 15}
      ]
    }
  ]
}
