# The scripts include this, to write brief.json.

# brief [NAME=VALUE]...: writes the example scooter, but for the settings that are given.
brief() (
  speeds="30, 47, 66, 88"
  spacing=54
  module=2
  tolerance=1
  min_teeth=13
  drivers=13..17
  drivens=30..42
  demands={}
  for setting; do
    case ${setting%%=*} in
      speeds | spacing | module | tolerance | min_teeth | drivers | drivens | demands)
        export "$setting" ;;
      *) echo "a brief has no such setting: $setting" >&2; exit 1 ;;
    esac
  done

  cat > brief.json <<END
{
  "speeds_kmh": [$speeds],
  "input_rpm": 2600,
  "wheel_circumference_mm": 1350,
  "shafts": { "spacing_mm": $spacing, "module_mm": $module, "tolerance_mm": $tolerance },
  "min_teeth": $min_teeth,
  "final_drive": {
    "driver": { "from": ${drivers%..*}, "to": ${drivers#*..} },
    "driven": { "from": ${drivens%..*}, "to": ${drivens#*..} },
    "current": { "driver": 15, "driven": 36 }
  },
  "demands": $demands
}
END
)

# widest [NAME=VALUE]...: six gears, with the most pairs and final drives that a brief can have.
widest() {
  brief speeds="30, 47, 66, 88, 105, 120" spacing=998 tolerance=2 min_teeth=1 \
    drivers=1..999 drivens=1..999 "$@"
}
