// Puts the number of each wish that's met at the place that meets it. This is in pixels.
import ./floor_plan { FloorPlan }
import ./geometry { Level, Rect }
import ./inner_marks
import ./sketch { Sketch }

pub const disc_radius = 10

// `wish` is a position in the brief. The disc's center may be outside the home.
pub data Number { wish: Size, level: Level, x: Int, y: Int }

// A page is drawn only from one of these, so none of its numbers covers a name or another number.
pub type NumberedPlan { pub readonly plan: FloorPlan, pub readonly numbers: List<Number> }
  claim are_clear(@numbers, @plan)

// Numbers don't grow with the plan, and names soon stop, so a large enough one has space for both.
pub fn NumberedPlan.new(sketch: Sketch) -> NumberedPlan {
  var plan = FloorPlan(sketch)
  loop {
    numbers = place(sketch, plan)
    if are_clear(numbers, plan) { return NumberedPlan { plan, numbers } }
    plan = FloorPlan(sketch, least_scale: floor_plan.next_scale(plan.scale))
  }
}

fn place(sketch: Sketch, plan: FloorPlan) -> List<Number> {
  var numbers = List<Number>()
  for at, wish in sketch.brief.wishes {
    if sketch.verdicts[at] and plan.mark_for(sketch, wish) is some((x, y)) {
      numbers.push(Number { wish: at, level: plan.rects[wish.room].level, x, y })
    }
  }

  for mark in inner_marks.place(sketch, plan) {
    (x, y) = mark.spot.center()
    numbers.push(Number { wish: mark.wish, level: mark.spot.level, x, y })
  }

  numbers
}

fn are_clear(numbers: [Number], plan: FloorPlan) -> Bool {
  names = plan.labels.map(label => label.bounds())
  numbers.all(number => {
    not names.any(name => number.covers_name(name))
      and numbers.count(other => number.covers_number(other)) == 1
  })
}

// How far a number reaches to the west and east. Four digits are wider than their disc.
fn Number.reach(self) -> Int {
  if @wish + 1 < 1000 { disc_radius } else { 13 }
}

fn Number.covers_name(self, name: Rect) -> Bool {
  @level == name.level
    and name.left - @reach() < @x < name.right + @reach()
    and name.top - disc_radius < @y < name.bottom + disc_radius
}

// A number covers itself.
fn Number.covers_number(self, other: Number) -> Bool {
  @level == other.level
    and (@x - other.x).abs() < @reach() + other.reach()
    and (@y - other.y).abs() < 2 * disc_radius
}
