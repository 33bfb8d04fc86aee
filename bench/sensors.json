{
  "time_column": "time",
  "main": {"column": "roof", "min": -40, "max": 50, "failure_codes": [-9999]},
  "backups": [
    {"column": "mast", "min": -40, "max": 122, "failure_codes": [0],
     "zero": 32, "scale": 0.5555555555555556},
    {"column": "shed", "min": 233, "max": 323, "failure_codes": [65535], "zero": 273.15}
  ]
}
