import ./samples { bedroom, deck, four_rooms, hall, kitchen, quarters }

test "a wish is marked in its door, or outside its wall" {
  wishes: List<Wish> = [
    Wish { room: deck, want: :adjoins(bedroom) },
    Wish { room: bedroom, want: :faces_water },
    Wish { room: kitchen, want: :faces_dock },
    Wish { room: hall, want: :avoids(deck) },
  ]
  sketch = Sketch(four_rooms(wishes), quarters())
  marks = wishes.map(wish => FloorPlan(sketch).mark_for(sketch, wish))
  expect marks == [(300, 55), (150, -20), (450, 620), none]
}

test "only indoor rooms on the water have windows" {
  plan = FloorPlan(Sketch(four_rooms(), quarters()))
  expect plan.draw(four_rooms()).text().count("class='window'") == 1
}
