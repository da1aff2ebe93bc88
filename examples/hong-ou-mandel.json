{
  "size": {"columns": 24, "rows": 18},
  "meeting": "BS1",
  "mounts": [
    {"name": "S1", "hole": {"column": 3, "row": 15}, "sixteenths_of_a_turn": 0, "part": {"kind": "source", "a": "infrared", "b": "infrared"}},
    {"name": "G1", "hole": {"column": 7, "row": 15}, "sixteenths_of_a_turn": 8, "part": {"kind": "glass", "thickness": 10}},
    {"name": "M1", "hole": {"column": 18, "row": 15}, "sixteenths_of_a_turn": 10, "part": {"kind": "mirror"}},
    {"name": "M2", "hole": {"column": 18, "row": 7}, "sixteenths_of_a_turn": 6, "part": {"kind": "mirror"}},
    {"name": "T1", "hole": {"column": 12, "row": 13}, "sixteenths_of_a_turn": 8, "part": {"kind": "slide", "travel": 100, "position": 25}},
    {"name": "M3", "hole": {"column": 8, "row": 13}, "sixteenths_of_a_turn": 14, "part": {"kind": "mirror"}},
    {"name": "M4", "hole": {"column": 8, "row": 10}, "sixteenths_of_a_turn": 2, "part": {"kind": "mirror"}},
    {"name": "M5", "hole": {"column": 12, "row": 10}, "sixteenths_of_a_turn": 10, "part": {"kind": "mirror"}},
    {"name": "BS1", "hole": {"column": 12, "row": 7}, "sixteenths_of_a_turn": 6, "part": {"kind": "splitter", "thickness": 12.7}},
    {"name": "F1", "hole": {"column": 9, "row": 7}, "sixteenths_of_a_turn": 0, "part": {"kind": "filter", "passes": "infrared", "thickness": 3}},
    {"name": "D1", "hole": {"column": 6, "row": 7}, "sixteenths_of_a_turn": 0, "part": {"kind": "detector"}},
    {"name": "F2", "hole": {"column": 12, "row": 5}, "sixteenths_of_a_turn": 4, "part": {"kind": "filter", "passes": "infrared", "thickness": 3}},
    {"name": "D2", "hole": {"column": 12, "row": 3}, "sixteenths_of_a_turn": 4, "part": {"kind": "detector"}}
  ]
}
