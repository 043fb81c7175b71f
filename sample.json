{
  "shop": {"shelf_diameter": 520, "shelf_thickness": 15, "kiln_height": 680, "gap": 10, "full_shelves": 3, "half_shelves": 4, "post_width": 40, "posts": [[15, 8], [25, 8], [50, 8], [75, 8], [100, 8], [150, 8], [200, 8]]},
  "zones": {"tiers": [
    [
      ["cool", "cool", "cool", "cool", "cool", "cool", "cool", "cool"],
      ["cool", "cool", "cool", "cool", "cool", "cool", "cool", "cool"],
      ["cool", "cool", "cool", "cool", "cool", "cool", "cool", "cool"],
      ["cool", "cool", "cool", "cool", "cool", "cool", "cool", "cool"],
      ["cool", "cool", "cool", "cool", "cool", "cool", "cool", "cool"],
      ["cool", "cool", "cool", "cool", "cool", "cool", "cool", "cool"],
      ["cool", "cool", "cool", "cool", "cool", "cool", "cool", "cool"],
      ["cool", "cool", "cool", "cool", "cool", "cool", "cool", "cool"]
    ],
    [
      ["even", "even", "even", "hot", "hot", "hot", "even", "even"],
      ["even", "even", "even", "even", "even", "hot", "hot", "even"],
      ["even", "even", "even", "even", "even", "even", "hot", "even"],
      ["even", "even", "even", "even", "even", "even", "even", "even"],
      ["even", "even", "even", "even", "even", "even", "even", "even"],
      ["even", "even", "even", "even", "even", "even", "even", "even"],
      ["even", "even", "even", "even", "even", "even", "even", "even"],
      ["even", "even", "even", "even", "even", "even", "even", "even"]
    ],
    [
      ["hot", "hot", "hot", "hot", "hot", "hot", "hot", "hot"],
      ["hot", "hot", "hot", "hot", "hot", "hot", "hot", "hot"],
      ["hot", "hot", "hot", "hot", "hot", "hot", "hot", "hot"],
      ["hot", "hot", "hot", "hot", "hot", "hot", "hot", "hot"],
      ["hot", "hot", "hot", "hot", "hot", "hot", "hot", "hot"],
      ["hot", "hot", "hot", "hot", "hot", "hot", "hot", "hot"],
      ["hot", "hot", "hot", "hot", "hot", "hot", "hot", "hot"],
      ["hot", "hot", "hot", "hot", "hot", "hot", "hot", "hot"]
    ]
  ]},
  "glazes": [
    {"name": "Clear", "range": "any_heat", "swatch": "white"},
    {"name": "Tenmoku", "range": "even_to_hot", "swatch": "brown"},
    {"name": "Celadon", "range": "cool_to_even", "swatch": "green"},
    {"name": "Floating blue", "range": "hot_only", "swatch": "blue"}
  ],
  "shelves": [
    {"span": "full", "top": 30, "raised_to": 0, "left": {"base": 0, "lower": 15}, "right": {"base": 0, "lower": 15}},
    {"span": "full", "top": 60, "raised_to": 0, "left": {"base": 30, "lower": 15}, "right": {"base": 30, "lower": 15}},
    {"span": "left_half", "top": 100, "raised_to": 0, "left": {"base": 60, "lower": 25}}
  ],
  "pots": [
    {"name": "Serving bowl", "foot": 90, "rim": 280, "height": 100, "glaze": 1},
    {"name": "Serving bowl", "foot": 90, "rim": 280, "height": 100, "glaze": 1},
    {"name": "Cereal bowl", "foot": 60, "rim": 150, "height": 70, "glaze": 0},
    {"name": "Cereal bowl", "foot": 60, "rim": 150, "height": 70, "glaze": 0},
    {"name": "Cereal bowl", "foot": 60, "rim": 150, "height": 70, "glaze": 0},
    {"name": "Cereal bowl", "foot": 60, "rim": 150, "height": 70, "glaze": 0},
    {"name": "Cereal bowl", "foot": 60, "rim": 150, "height": 70, "glaze": 0},
    {"name": "Cereal bowl", "foot": 60, "rim": 150, "height": 70, "glaze": 0},
    {"name": "Storage jar", "foot": 120, "rim": 100, "height": 170, "glaze": 2},
    {"name": "Storage jar", "foot": 120, "rim": 100, "height": 170, "glaze": 2},
    {"name": "Storage jar", "foot": 120, "rim": 100, "height": 170, "glaze": 2},
    {"name": "Tall vase", "foot": 100, "rim": 70, "height": 290, "glaze": 0},
    {"name": "Tea bowl", "foot": 50, "rim": 110, "height": 75, "glaze": 2},
    {"name": "Tea bowl", "foot": 50, "rim": 110, "height": 75, "glaze": 2},
    {"name": "Tea bowl", "foot": 50, "rim": 110, "height": 75, "glaze": 2},
    {"name": "Tea bowl", "foot": 50, "rim": 110, "height": 75, "glaze": 2},
    {"name": "Salt dish", "foot": 45, "rim": 60, "height": 20, "glaze": 3},
    {"name": "Salt dish", "foot": 45, "rim": 60, "height": 20, "glaze": 3},
    {"name": "Salt dish", "foot": 45, "rim": 60, "height": 20, "glaze": 3},
    {"name": "Salt dish", "foot": 45, "rim": 60, "height": 20, "glaze": 3},
    {"name": "Salt dish", "foot": 45, "rim": 60, "height": 20, "glaze": 3},
    {"name": "Salt dish", "foot": 45, "rim": 60, "height": 20, "glaze": 3}
  ]
}
