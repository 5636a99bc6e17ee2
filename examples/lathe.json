{
  "machine": {
    "lead": "3 mm",
    "module_mm": 1.5,
    "shaft_diameter_mm": 16,
    "clearance_mm": 2,
    "spacing_mm": {
      "drive_to_screw": { "min": 85, "max": 110 },
      "drive_to_stud": { "min": 45, "max": 135 },
      "stud_to_screw": { "min": 45, "max": 135 }
    }
  },
  "gears": [20, 25, 30, 35, 40, 40, 45, 50, 55, 60, 65, 80],
  "threads": [
    { "name": "M6", "pitch": "1 mm", "length_mm": 30 },
    { "name": "M10", "pitch": "1.5 mm", "length_mm": 60 },
    { "name": "M12", "pitch": "1.75 mm", "length_mm": 80 },
    { "name": "1/2 UNC", "pitch": "13 tpi", "length_mm": 25, "tolerance_mm": 0.05 },
    { "name": "Vise screw", "pitch": "8 tpi", "length_mm": 300, "tolerance_mm": 0.02 },
    { "name": "Feed screw", "pitch": "0.1 in", "length_mm": 400 },
    { "name": "Micrometer", "pitch": "40 tpi", "length_mm": 25 }
  ]
}
