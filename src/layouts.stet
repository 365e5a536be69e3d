// The positions that a project's cars have, and which of them are neighbors.
import json { Json }
import ./names
import ./refusals { Refusal }

// Two neighboring positions. Their order means nothing.
pub data Join { first: Text, second: Text }
pub Join is Json { is_saved = true }

pub fn Join.is_between(self, one: Str, other: Str) -> Bool {
  (@first == one and @second == other) or (@first == other and @second == one)
}

pub data Layout { required: List<Text>, optional: List<Text>, joins: List<Join> }

pub fn Layout.has(self, position: Text) -> Bool {
  @required.has(position) or @optional.has(position)
}

// Returns the required positions that aren't among these.
pub fn Layout.missing_from(self, filled: [Text]) -> List<Text> {
  @required.filter(position => not filled.has(position))
}

// Fails unless each position is listed once, and each join is between two of them and listed once.
pub fn Layout.validate(self) {
  if names.first_repeat(@required + @optional) is some(position) {
    fail Refusal { reason: :repeated_position, names: [position] }
  }

  for at, join in @joins {
    @validate_positions([join.first, join.second])
    if @joins[..at].any(earlier => earlier.is_between(join.first, join.second)) {
      fail Refusal { reason: :repeated_join, names: [join.first, join.second] }
    }
  }
}

// These are positions of the layout, with none named twice.
pub spec fn Layout.lists_once(self, positions: [Text]) -> Bool {
  every at, position in positions {
    (@required.has(position) or @optional.has(position))
      and every earlier in 0..at { positions[earlier] != position }
  }
}

pub fn Layout.validate_positions(self, positions: [Text]) {
  claim succeeds == @lists_once(positions)

  for at, position in positions {
    if not @has(position) {
      fail Refusal { reason: :unknown_position, names: [position] }
    }

    if positions[..at].has(position) {
      fail Refusal { reason: :repeated_position, names: [position] }
    }
  }
}
