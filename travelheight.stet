// Plans the lowest safe Z for each move of a liquid-handling robot. All lengths are whole
// micrometres.

pub module

must be proved
must not panic
must terminate

import ./sweep

pub type Length = sweep.Length
pub type Coordinate = sweep.Coordinate
pub type Point = sweep.Point
pub type Move = sweep.Move
pub type Footprint = sweep.Footprint

// The clearance that's kept above labware, unless a deck asks for more.
pub const standard_margin = 5_000

pub type Margin = Length where it >= standard_margin

// The height is that of the item's highest point, measured from the deck's surface.
pub data Labware { name: Text, footprint: Footprint, height: Length }

// The ceiling is the highest Z that the gantry may travel at.
pub type Deck {
  pub readonly ceiling: Length,
  pub readonly labware: List<Labware>,
  pub readonly margin: Margin,
}

pub data DuplicateName { name: Text }

DuplicateName is Shown {
  fn text(self) -> Text { "two items on the deck are named {@name}" }
}

// Two items can't share a name, since a name has to say which item is meant.
pub fn Deck.new(ceiling: Length, labware: [Labware], margin: Margin = standard_margin) -> Deck
    fails DuplicateName {
  claim succeeds == has_unique_names(labware)
  claim if succeeds {
    result.ceiling == ceiling and result.labware == labware and result.margin == margin
  }

  var names = Set<Text>()
  for at, item in labware {
    invariant has_unique_names(labware[..at])
    invariant every name: Text {
      names.has(name) == any i in 0..at { labware[i].name == name }
    }

    if names.has(item.name) { fail DuplicateName { name: item.name } }
    names.add(item.name)
  }

  Deck { ceiling, labware: copy labware, margin }
}

spec fn has_unique_names(labware: [Labware]) -> Bool {
  every i in 0..labware.size {
    every j in 0..i { labware[i].name != labware[j].name }
  }
}
