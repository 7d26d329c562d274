import ./samples {
  bathroom, bedroom, deck, four_rooms, hall, kitchen, landing, quarters, stacked, two_floors,
}

test "only indoor rooms on the water have windows" {
  plan = FloorPlan(Sketch(four_rooms(), quarters()))
  expect plan.draw(four_rooms(), :lower).text().count("class='window'") == 1
}

test "a door's arc turns about its hinge" {
  opening = Wall { axis: :horizontal, at: 100, from: 20, to: 90 }
  swing = Rect { left: 20, top: 100, right: 90, bottom: 170 }
  expect draw_door(Doorway { opening, hinge: 20, swing })
    .text()
    .contains("M90 100A70 70 0 0 1 20 170")
  expect draw_door(Doorway { opening, hinge: 90, swing })
    .text()
    .contains("M20 100A70 70 0 0 0 90 170")
}

test "the flight takes its only place, and the names make way" {
  plan = FloorPlan(Sketch(two_floors(), stacked(22, west: bathroom, east: landing)))
  flight = plan.flight?.bounds.scaled(plan.scale) else panic("no flight")
  expect (flight.left, flight.right, flight.height()) == (220, 300, 240)
  for label in plan.labels {
    expect common_area(label.bounds(), flight.on(label.bounds().level)) == 0
  }
}

test "where there's space, the flight is along a wall and clear of the doors and names" {
  plan = FloorPlan(Sketch(two_floors(), stacked()))
  flight = plan.flight?.bounds.scaled(plan.scale) else panic("no flight")
  expect runs_along_wall(flight, plan.rects[hall]) and runs_along_wall(flight, plan.rects[landing])
  for thing in plan.labels.map(label => label.bounds())
      + plan.doorways.all().flat_map(door => [door.swing, door.doorsteps()]) {
    expect common_area(thing, flight.on(thing.level)) == 0
  }

  expect plan.labels.all(label => label.font_size == 17)
}

test "a name that only fits across the flight makes the whole plan larger" {
  var brief = two_floors()
  brief.rooms[hall].name = "Washer/dryer/water-heater/workbench/".repeat(4)
  plan = FloorPlan(Sketch(brief, stacked()))
  flight = plan.flight?.bounds.scaled(plan.scale) else panic("no flight")
  expect plan.scale > 10 and common_area(plan.labels[hall].bounds(), flight) == 0
}
