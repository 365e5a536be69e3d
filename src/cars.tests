// Small cars for the tests of the pure rules.
import ./finishes { Finish }
import ./layouts { Join, Layout }
import ./parts { Car, Design, Part, Surface }
import ./pins { Pin }

pub const front_roof = Join { first: "front", second: "roof" }
pub const roof_seats = Join { first: "roof", second: "seats" }

pub const coupe = Layout {
  required: ["front", "roof", "seats"],
  optional: ["spoiler"],
  joins: [front_roof, roof_seats, Join { first: "roof", second: "spoiler" }],
}

// Each list has a part's revisions, ending with its own. An empty one leaves the position empty.
pub fn car(front: [Int], roof: [Int], seats: [Int]) -> Car {
  var built = Car()
  for (position, revisions) in [("front", front), ("roof", roof), ("seats", seats)] {
    built[position] = Part {
      revision: revisions.last() else continue,
      earlier: copy revisions[..revisions.size - 1],
      designers: [1],
      source_id: none,
      design: Design { name: position, model: position, surfaces: [] },
    }
  }

  built
}

pub fn front(revision: Int) -> Pin { Pin { position: "front", revision } }
pub fn roof(revision: Int) -> Pin { Pin { position: "roof", revision } }
pub fn seats(revision: Int) -> Pin { Pin { position: "seats", revision } }

pub const navy = Finish { color: "#000080", texture: "gloss" }
pub const black = Finish { color: "#000000", texture: "gloss" }

// A part with one surface, whose designer has the same number as its revision.
pub fn painted(revision: Int, finish_name: Text, finish: Finish) -> Part {
  skin = Surface { name: "skin", material: "steel", finish_name, finish }
  design = Design { name: "Part", model: "model", surfaces: [skin] }
  Part { revision, earlier: [], designers: [revision], source_id: none, design }
}
