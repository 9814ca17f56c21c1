# The scripts include this, to write brief.json.

# brief SPEEDS SPACING TOLERANCE MIN_TEETH DRIVER_FROM DRIVER_TO DRIVEN_FROM DRIVEN_TO [DEMANDS]
# The gears' module is 2, unless $module is set.
brief() {
  cat > brief.json <<END
{
  "speeds_kmh": [$1],
  "input_rpm": 2600,
  "wheel_circumference_mm": 1350,
  "shafts": { "spacing_mm": $2, "module_mm": ${module:-2}, "tolerance_mm": $3 },
  "min_teeth": $4,${9:+ \"demands\": $9,}
  "final_drive": {
    "driver": { "from": $5, "to": $6 },
    "driven": { "from": $7, "to": $8 },
    "current": { "driver": 15, "driven": 36 }
  }
}
END
}
