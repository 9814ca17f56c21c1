{
  "speeds_kmh": [30, 47, 66, 88],
  "input_rpm": 2600,
  "wheel_circumference_mm": 1350,
  "shafts": { "spacing_mm": 54, "module_mm": 2, "tolerance_mm": 1 },
  "min_teeth": 13,
  "final_drive": {
    "driver": { "from": 13, "to": 17 },
    "driven": { "from": 30, "to": 42 },
    "current": { "driver": 15, "driven": 36 }
  }
}
