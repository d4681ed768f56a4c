{
  "places": [
    {"id": 1, "name": "Old Main", "importance": "major", "footprint": [{"left": 36, "top": 4, "right": 59, "bottom": 9}], "entrances": [{"x": 48, "y": 9}]},
    {"id": 2, "name": "Whitcombe Library", "importance": "major", "footprint": [{"left": 10, "top": 4, "right": 27, "bottom": 9}, {"left": 10, "top": 4, "right": 17, "bottom": 15}], "entrances": [{"x": 22, "y": 9}, {"x": 17, "y": 13}]},
    {"id": 3, "name": "Science Center", "importance": "major", "footprint": [{"left": 68, "top": 4, "right": 89, "bottom": 9}, {"left": 80, "top": 4, "right": 89, "bottom": 15}], "entrances": [{"x": 72, "y": 9}, {"x": 80, "y": 13}]},
    {"id": 4, "name": "Observatory", "importance": "minor", "footprint": [{"left": 94, "top": 2, "right": 99, "bottom": 5}], "entrances": [{"x": 96, "y": 5}]},
    {"id": 5, "name": "Bell Tower", "importance": "normal", "footprint": [{"left": 52, "top": 14, "right": 55, "bottom": 15}], "entrances": [{"x": 52, "y": 15}]},
    {"id": 6, "name": "Admissions", "importance": "major", "footprint": [{"left": 38, "top": 24, "right": 45, "bottom": 27}], "entrances": [{"x": 45, "y": 26}]},
    {"id": 7, "name": "Student Union", "importance": "major", "footprint": [{"left": 54, "top": 22, "right": 71, "bottom": 27}], "entrances": [{"x": 62, "y": 22}]},
    {"id": 8, "name": "Bookstore", "importance": "normal", "footprint": [{"left": 72, "top": 22, "right": 77, "bottom": 25}], "entrances": [{"x": 74, "y": 22}]},
    {"id": 9, "name": "Post Office", "importance": "minor", "footprint": [{"left": 78, "top": 22, "right": 81, "bottom": 25}], "entrances": [{"x": 80, "y": 22}]},
    {"id": 10, "name": "Health Center", "importance": "normal", "footprint": [{"left": 82, "top": 22, "right": 89, "bottom": 25}], "entrances": [{"x": 86, "y": 22}]},
    {"id": 11, "name": "Chapel", "importance": "normal", "footprint": [{"left": 24, "top": 22, "right": 29, "bottom": 27}], "entrances": [{"x": 26, "y": 22}]},
    {"id": 12, "name": "Ames Hall", "importance": "minor", "footprint": [{"left": 4, "top": 22, "right": 11, "bottom": 25}], "entrances": [{"x": 8, "y": 22}]},
    {"id": 13, "name": "Birch Hall", "importance": "minor", "footprint": [{"left": 12, "top": 22, "right": 17, "bottom": 25}], "entrances": [{"x": 14, "y": 22}]},
    {"id": 14, "name": "Gym", "importance": "normal", "footprint": [{"left": 92, "top": 14, "right": 101, "bottom": 17}], "entrances": [{"x": 96, "y": 17}]}
  ],
  "paths": [
    {"left": 2, "top": 20, "right": 101, "bottom": 20},
    {"left": 48, "top": 10, "right": 48, "bottom": 31},
    {"left": 22, "top": 10, "right": 22, "bottom": 19},
    {"left": 18, "top": 13, "right": 21, "bottom": 13},
    {"left": 72, "top": 10, "right": 72, "bottom": 19},
    {"left": 73, "top": 13, "right": 79, "bottom": 13},
    {"left": 46, "top": 26, "right": 47, "bottom": 26},
    {"left": 49, "top": 15, "right": 51, "bottom": 15},
    {"left": 96, "top": 18, "right": 96, "bottom": 19},
    {"left": 8, "top": 21, "right": 8, "bottom": 21},
    {"left": 14, "top": 21, "right": 14, "bottom": 21},
    {"left": 26, "top": 21, "right": 26, "bottom": 21},
    {"left": 62, "top": 21, "right": 62, "bottom": 21},
    {"left": 74, "top": 21, "right": 74, "bottom": 21},
    {"left": 80, "top": 21, "right": 80, "bottom": 21},
    {"left": 86, "top": 21, "right": 86, "bottom": 21}
  ],
  "editions": [
    {"name": "Poster", "crop": {"left": 0, "top": 0, "right": 105, "bottom": 31}, "scale": 1, "pins": []},
    {"name": "Visitor Card", "crop": {"left": 2, "top": 2, "right": 103, "bottom": 29}, "scale": 2, "pins": []}
  ]
}
