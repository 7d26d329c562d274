// One way of repeatedly slicing each floor into rooms, and the small changes that lead from it to
// every other way.
import random { Rng }
import ./brief { Brief }
import ./geometry { Axis, Level, Rect, cells_per_square_meter }
import ./layout { Layout }

// A tree is written in postfix order: a cut follows the two parts that it separates, with the west
// or north part first. So each subtree is a run of steps that ends at its root.
type Step = room(Size) | cut(Axis)
type Tree { steps: List<Step> }

// Sizes are rough, so a room may take a little more or less than its share, in percent.
type Stretch = Int where 85 <= it <= 115

pub type Slicing { lower: Tree, upper: Tree? = none, stretches: List<Stretch> }

// The outline has the brief's shape, and the area of the floor whose rooms total more.
pub fn outline_for(brief: Brief) -> Rect {
  cells =
    max(brief.square_meters_on(:lower), brief.square_meters_on(:upper)) * cells_per_square_meter
  right = (cells * brief.shape.width / brief.shape.height).isqrt()
  bottom = (cells * brief.shape.height / brief.shape.width).isqrt()
  Rect { left: 0, top: 0, right, bottom }
}

pub fn Slicing.random(brief: Brief, edit rng: Rng) -> Slicing {
  lower = Tree.random(brief, :lower, edit rng) else panic("the entrance is on the lower floor")
  upper = Tree.random(brief, :upper, edit rng)
  Slicing { lower, upper, stretches: List.filled(brief.rooms.size, 100) }
}

// Returns none if the floor has no rooms.
fn Tree.random(brief: Brief, level: Level, edit rng: Rng) -> Tree? {
  first = try brief.rooms.find_where(room => room.level == level)
  var tree = Tree { steps: [:room(first)] }
  for room in first + 1..brief.rooms.size {
    if brief.rooms[room].level == level { tree.graft([:room(room)], edit rng) }
  }

  tree
}

// A subtree, which is known by its first room until it's sliced.
data Part { room: Size, weight: Int }

pub fn Slicing.lay_out(self, brief: Brief, outline: Rect) -> Layout {
  claim result.outline == outline and result.rects.size == brief.rooms.size

  var layout = Layout(outline, brief.rooms.size, @lower.first_room())
  @slice_floor(@lower, brief, edit layout)
  if @upper is some(upper) {
    layout.add_upper_floor(upper.first_room())
    @slice_floor(upper, brief, edit layout)
  }

  layout
}

fn Tree.first_room(self) -> Size {
  :room(room) = @steps[0] else panic("a tree begins with a room")
  room
}

// Places each wall so that the parts on its two sides get their shares of the area.
fn Slicing.slice_floor(self, tree: Tree, brief: Brief, edit layout: Layout) {
  claim layout.outline == (old layout).outline and layout.rects.size == (old layout).rects.size

  var parts = List<Part>(), cuts = List<(Part, Part, Axis)>()
  parts.reserve(tree.cut_count() + 1)
  cuts.reserve(tree.cut_count())
  for step in tree.steps {
    match step {
      :room(room) => {
        parts.push(Part { room, weight: brief.rooms[room].square_meters * @stretches[room] })
      }
      :cut(axis) => {
        second = parts.pop() else panic("a cut follows two parts")
        first = parts.pop() else panic("a cut follows two parts")
        cuts.push((first, second, axis))
        parts.push(Part { room: first.room, weight: first.weight + second.weight })
      }
    }
  }

  for (first, second, axis) in reverse cuts {
    weight = first.weight + second.weight
    offset = (layout.span(first.room, axis) * first.weight + weight / 2) / weight
    layout.slice(first.room, second.room, axis, offset)
  }
}

// How far the rooms are from their given sizes, as a sum of percentages.
pub fn Slicing.distortion(self) -> Int { @stretches.sum(stretch => (stretch - 100).abs()) }

// Whether each floor is a single room, so that there's nothing to change.
pub fn Slicing.is_fixed(self) -> Bool { @cut_count() == 0 }

// Makes one small change at random.
pub fn Slicing.mutate(edit self, edit rng: Rng) {
  if @is_fixed() { return }

  // A floor is picked by one of its cuts, so one that's a single room is left alone.
  is_upstairs = @upper is not none and rng.below(@cut_count()) >= @lower.cut_count()
  edit tree = if is_upstairs { @upper else panic("it has cuts") } else { @lower }
  match rng.below(10) {
    0..=2 => tree.swap_rooms(edit rng)
    3..=6 => tree.move_subtree(edit rng)
    7 => tree.turn_cut(edit rng)
    8 => tree.swap_parts(edit rng)
    else => @stretches[rng.below(@stretches.size)] = 85 + 5 * rng.below(7)
  }
}

fn Slicing.cut_count(self) -> Size { @lower.cut_count() + (@upper?.cut_count() else 0) }
fn Tree.cut_count(self) -> Size { @steps.size / 2 }

fn Tree.swap_rooms(edit self, edit rng: Rng) {
  first = @random_step(edit rng, step => step is :room(_))
  second = @random_step(edit rng, step => step is :room(_) and step != @steps[first])
  @steps.swap(first, second)
}

fn Tree.turn_cut(edit self, edit rng: Rng) {
  at = @random_step(edit rng, step => step is :cut(_))
  @steps[at] = :cut(if @steps[at] == :cut(:vertical) { :horizontal } else { :vertical })
}

// Exchanges the parts on the two sides of a cut.
fn Tree.swap_parts(edit self, edit rng: Rng) {
  cut = @random_step(edit rng, step => step is :cut(_))
  start = @subtree_start(cut)
  middle = @subtree_start(cut - 1)
  @steps = @steps[..start] + @steps[middle..cut] + @steps[start..middle] + @steps[cut..]
}

// Takes out a cut and the part on one side of it, and puts that part somewhere else.
fn Tree.move_subtree(edit self, edit rng: Rng) {
  cut = @random_step(edit rng, step => step is :cut(_))
  root = if rng.chance(0.5) { cut - 1 } else { @subtree_start(cut - 1) - 1 }
  start = @subtree_start(root)
  subtree = copy @steps[start..root + 1]
  _ = @steps.remove(cut)
  @steps.remove_range(start, root + 1)
  @graft(subtree, edit rng)
}

// Puts a subtree on any of the four sides of a part.
fn Tree.graft(edit self, subtree: [Step], edit rng: Rng) {
  host = rng.below(@steps.size)
  @steps.insert(host + 1, :cut(if rng.chance(0.5) { :vertical } else { :horizontal }))
  at = if rng.chance(0.5) { host + 1 } else { @subtree_start(host) }
  @steps = @steps[..at] + subtree + @steps[at..]
}

fn Tree.random_step(self, edit rng: Rng, is_wanted: fn(Step) -> Bool) -> Size {
  loop {
    at = rng.below(@steps.size)
    if is_wanted(@steps[at]) { return at }
  }
}

fn Tree.subtree_start(self, root: Size) -> Size {
  var start = root + 1, parts_missing = 1
  while parts_missing > 0 {
    start -= 1
    parts_missing += if @steps[start] is :cut(_) { 1 } else { -1 }
  }

  start
}
