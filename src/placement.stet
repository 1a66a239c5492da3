// Where the units are. A placement is written with a letter for each stage, from the bottom of the
// pipeline to the top: A is an arithmetic unit, M is a memory unit, and a dot is a plain stage.

must not panic

import ./instruction { Unit }

// All that a stage knows about the placement.
pub data Site {
  unit: Unit?,
  is_last: Bool,  // No stage above this one has the same kind of unit.
}

pub type Placement { pub readonly sites: List<Site> }

pub fn Placement.of(units: [Unit?]) -> Placement? {
  last_arithmetic = try units.find_last_where(unit => unit == Unit.arithmetic)
  last_memory = try units.find_last_where(unit => unit == Unit.memory)
  sites = List.filled_by(units.size, at => Site {
    unit: units[at],
    is_last: at == last_arithmetic or at == last_memory,
  })

  Placement { sites }
}

table letter(unit: Unit?) -> Str {
  some(:arithmetic) => "A"
  some(:memory)     => "M"
  none              => "."
}

// Returns a label of the same width for each stage, such as "3 M". People count stages from 1.
pub fn Placement.stage_labels(self) -> List<Text> {
  width = "{@sites.size}".size
  List.filled_by(@sites.size, at => "{"{at + 1}".pad_start(width)} {letter(@sites[at].unit)}")
}

pub Placement is Shown {
  fn text(self) -> Text { @sites.map(site => letter(site.unit)).join("") }
}

pub Placement is FromText {
  misfit = "must be a letter for each stage (A, M or a dot), with at least one A and one M"

  fn read(text: Str) -> Placement? {
    var units = List<Unit?>()
    for byte in text.bytes {
      match byte {
        'A' => units.push(:arithmetic)
        'M' => units.push(:memory)
        '.' => units.push(none)
        else => return none
      }
    }

    Placement.of(units)
  }
}
