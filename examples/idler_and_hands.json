{
  "machine": {
    "lead": "3 mm",
    "module_mm": 1.5,
    "shaft_diameter_mm": 16,
    "clearance_mm": 2,
    "spacing_mm": {
      "drive_to_screw": { "min": 85, "max": 110 },
      "drive_to_stud": { "min": 45, "max": 135 },
      "stud_to_screw": { "min": 45, "max": 135 }
    },
    "idler": true,
    "direction": { "stud_cuts": "right", "reverser": true }
  },
  "gears": [20, 25, 30, 35, 40, 40, 45, 50, 55, 60, 65, 80],
  "threads": [
    { "name": "M6", "pitch": "1 mm", "length_mm": 30 },
    { "name": "M6 LH", "pitch": "1 mm", "length_mm": 30, "hand": "left" },
    { "name": "M10", "pitch": "1.5 mm", "length_mm": 60 }
  ]
}
