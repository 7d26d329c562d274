import random
import ./geometry { Rect, door_width }
import ./samples { bedroom, deck, four_rooms, hall, kitchen, quarters }
import ./slicing { Slicing, outline_for }

fn mirrored_quarters() -> Layout {
  var layout = Layout(quarters().outline, 4, deck)
  layout.slice(deck, bedroom, :vertical, 30)
  layout.slice(deck, kitchen, :horizontal, 30)
  layout.slice(bedroom, hall, :horizontal, 30)
  layout
}

test "a mirror image, or a wall that's moved a little, isn't a new sketch" {
  expect not are_distinct(four_rooms(), quarters(), mirrored_quarters())
  expect not are_distinct(four_rooms(), quarters(), quarters(deck_depth: 35))
}

test "a new pair of neighbors makes a new sketch" {
  expect are_distinct(four_rooms(), quarters(), quarters(deck_depth: 40))
}

test "a mirror image is new if it changes which rooms face the water" {
  brief = Brief { ..four_rooms(), berth: Berth { dock: :south, water: [:east] } }
  expect are_distinct(brief, quarters(), mirrored_quarters())
}

test "a repeat is a fault, and a likeness only a cost" {
  var precedents = Precedents(four_rooms()), repeat = Appraisal {}, likeness = Appraisal {}
  precedents.add(quarters())
  precedents.penalize(mirrored_quarters(), edit repeat)
  precedents.penalize(quarters(deck_depth: 40), edit likeness)
  expect repeat.faults == 1
  expect likeness.faults == 0 and 0 < likeness.cost < missed_wish_cost
}

// The hall and the deck share 70 cm of wall in one, and 80 cm in the other.
test "a sliver of wall that grows to a door's width doesn't make a new sketch" {
  expect not are_distinct(four_rooms(), quarters(deck_depth: 37), quarters(deck_depth: 38))
}

fn furthest_move(a: Rect, b: Rect) -> Int {
  across = max((a.left - b.left).abs(), (a.right - b.right).abs())
  max(across, max((a.top - b.top).abs(), (a.bottom - b.bottom).abs()))
}

// The same seed gives the same slicing, and the rooms' sizes vary a little from `sizes`.
fn layout_near(sizes: [Int], seed: u32, edit rng: random.Rng) -> Layout {
  var brief = four_rooms(), same_rng = random.new(seed)
  for at in 0..4 { brief.rooms[at].square_meters = sizes[at] + rng.below(10) }
  Slicing.random(4, edit same_rng).lay_out(brief, outline_for(four_rooms()))
}

test "layouts whose walls are all within half a door of each other are one sketch" (seed: u32) {
  var rng = random.new(seed)
  for _ in 0..100 {
    sizes = List.filled_by(4, _ => rng.between(60, 100))
    slicing_seed = u32(rng.below(1000))
    (a, b) =
      (layout_near(sizes, slicing_seed, edit rng), layout_near(sizes, slicing_seed, edit rng))
    if [0, 1, 2, 3].all(room => 2 * furthest_move(a.rects[room], b.rects[room]) < door_width) {
      expect not are_distinct(four_rooms(), a, b)
    }
  }
}
