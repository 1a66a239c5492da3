// Where the units are. A placement is written with a letter for each stage, from the bottom of the
// pipeline to the top: A is an arithmetic unit, a is one with no multiplier, M is a memory unit,
// and a dot is a plain stage.

must only panic explicitly

import ./instruction { Job }
import ./quoting { quote }
import ./site { Site, Unit, is_able }

pub type Placement { pub readonly sites: List<Site> }
  claim every job: Job { has_unit_from(@sites, 0, job) }
  claim every at, site in @sites {
    every job: Job {
      site.is_last_for(job) == (site.can_do(job) and not has_unit_from(@sites, at + 1, job))
    }
  }

// There's a unit for that job in stage `from`, or above it.
pub spec fn has_unit_from(sites: [Site], from: Int, job: Job) -> Bool {
  any at in 0..sites.size { at >= from and sites[at].can_do(job) }
}

pub fn Placement.of(units: [Unit?]) -> Placement? {
  claim (result is not none) == (units.has(Unit.arithmetic) and units.has(Unit.memory))
  claim if result is some(placed) { placed.sites.map(site => site.unit) == units }

  var sites = units.map(unit => Site.new(unit))
  for job in Job.all {
    last = try units.find_last_where(unit => is_able(unit, job))
    sites[last].make_last_for(job)
  }

  Placement { sites }
}

const plain_letter: u8 = '.'

fn letter_of(site: Site) -> u8 { site.unit?.letter else plain_letter }

// Returns a label of the same width for each stage, such as "3 M". People count stages from 1.
pub fn Placement.stage_labels(self) -> List<Text> {
  width = "{@sites.size}".size
  List.filled_by(@sites.size, at => "{"{at + 1}".pad_start(width)} {Char(letter_of(@sites[at]))}")
}

pub Placement is Shown {
  fn text(self) -> Text {
    var letters = ""
    for site in @sites { letters.push(letter_of(site)) }
    letters
  }
}

pub Placement is FromText {
  misfit = "must be a letter for each stage (A, a, M or a dot), with at least one A and one M"

  fn read(text: Str) -> Placement? {
    var units = List<Unit?>()
    for letter in text.bytes {
      unit = Unit.all.first_where(known => known.letter == letter)
      if unit is none and letter != plain_letter { return none }
      units.push(unit)
    }

    Placement.of(units)
  }
}

// Says why `read` refuses this text.
pub fn Placement.complaint(text: Str) -> Text { "{Placement.misfit}, but found {quote(text)}" }
