// Saves one run's sketches. A folder never mixes two runs, since an earlier run's sketch may miss a
// wish that has since become essential.
import io
import ./page
import ./sketch { Sketch }

pub type HasSketches {}

pub fn file_name(number: Int) -> Text { "sketch-{number}.svg" }

fn is_sketch_name(name: Str) -> Bool {
  digits = name.trim_prefix("sketch-").trim_suffix(".svg")
  digits.to_int() is some(number) and number >= 1 and name == file_name(number)
}

pub fn save(folder: Path, sketches: [Sketch], may_replace: Bool) {
  claim if not may_replace { io.remove never called }
  claim before io.remove(_, _) { not io.save_new called }

  // Nothing else here can replace or change a file.
  claim never uses files except [io.make_folders, io.lock, io.list_names, io.remove, io.save_new]

  io.make_folders(folder)
  _lock = io.lock("{folder}/")
  earlier = io.list_names(folder).filter(name => is_sketch_name(name))
  if may_replace {
    for name in earlier { io.remove("{folder}/{name}") }
  } else if not earlier.is_empty() {
    fail HasSketches {}
  }

  for at, sketch in sketches {
    io.save_new("{folder}/{file_name(at + 1)}", page.svg(sketch, at + 1))
  }
}

expect is_sketch_name("sketch-12.svg")
expect not is_sketch_name(each("sketch-01.svg", "sketch-0.svg", "sketch-2 copy.svg", "2.svg", "2"))
