// Plans the lowest safe Z for each move of a liquid-handling robot. All lengths are whole
// micrometres.

pub module

part routing, saving

must be proved
must not panic
must terminate

import json { Json }
import ./detour { is_fit_for_a_detour, joins_up, score_of }
import ./grid
import ./shrunk { ShrunkMargins }
import ./sweep
import ./terrain { Terrain, Zone, is_along_an_axis }

// Only the marked function shrinks a margin, so that a lab's ban on it leaves no other way.
claim never uses ShrunkMargins.set except [Deck.shrink_margin]

pub type Length = sweep.Length
pub type Coordinate = sweep.Coordinate
pub type Point = sweep.Point
pub type Move = sweep.Move
pub type Footprint = sweep.Footprint
pub type Reach = grid.Reach
pub type Leg = detour.Leg

// The clearance that's kept above labware, unless a deck asks for more.
pub const standard_margin = 5_000

// No margin can be shrunk below this.
pub const margin_floor = 500

// This isn't built on Length, or a reader would give Length's range for a margin outside both.
pub type Margin = Int where standard_margin <= it <= sweep.max_length

// The height is that of the item's highest point, measured from the deck's surface.
pub data Labware { name: Text, footprint: Footprint, height: Length }

// The ceiling is the highest Z that the gantry may travel at.
pub type Deck {
  pub readonly ceiling: Length,
  pub readonly labware: List<Labware>,
  pub readonly margin: Margin,
  shrunk_margins: ShrunkMargins,
}
  // The floor is written out, so that editing the constant can't lower it unnoticed.
  claim every _, margin in @shrunk_margins.by_name { 500 <= margin <= @margin }

  // A shrunk margin belongs to exactly one item, so no other can come by it through its name.
  claim has_unique_names(@labware)
  claim every name, _ in @shrunk_margins.by_name { has_item_named(@labware, name) }

  // A deck is a snapshot. No method swaps an item, moves the ceiling or changes the deck's margin.
  claim every method {
    @ceiling == old @ceiling and @labware == old @labware and @margin == old @margin
  }

  // No method changes the margin above an item except by `set`, which only the marked one may call.
  claim every method {
    if ShrunkMargins.set never called {
      every name: Text { @margin_for(name) == (old self).margin_for(name) }
    }
  }

pub data DuplicateName { name: Text }

DuplicateName is Shown {
  fn text(self) -> Text { "two items on the deck are named {@name}" }
}

// Two items can't share a name, since a name has to say which item is meant.
pub fn Deck.new(ceiling: Length, labware: [Labware], margin: Margin = standard_margin) -> Deck
    fails DuplicateName {
  claim succeeds == has_unique_names(labware)
  claim if fails DuplicateName { name } { labware.count(item => item.name == name) >= 2 }
  claim if succeeds {
    result.ceiling == ceiling and result.labware == labware and result.margin == margin
  }

  claim if succeeds {
    every name: Text { result.margin_for(name) == margin }
  }

  var names = Set<Text>()
  for at, item in labware {
    invariant every name: Text {
      names.has(name) == any i in 0..at { labware[i].name == name }
    }

    if names.has(item.name) { fail DuplicateName { name: item.name } }
    names.add(item.name)
  }

  Deck { ceiling, labware: copy labware, margin, shrunk_margins: ShrunkMargins.new() }
}

spec fn has_unique_names(labware: [Labware]) -> Bool {
  every i in 0..labware.size {
    every j in 0..i { labware[i].name != labware[j].name }
  }
}

spec fn has_item_named(labware: [Labware], name: Str) -> Bool {
  any item in labware { item.name == name }
}

// The margin in force above the named item, which is the deck's own unless it has been shrunk.
pub fn Deck.margin_for(self, name: Str) -> Length {
  claim 500 <= result <= @margin
  claim if not has_item_named(@labware, name) { result == @margin }

  // Every law takes its margins from here, so none would notice a second source of small ones.
  claim if result < @margin { @shrunk_margins.by_name.has(name) }

  @shrunk_margins.by_name.get(name) else @margin
}

pub type ShrinkError = unknown_labware(Text) | below_floor | above_deck_margin

ShrinkError is Shown {
  fn text(self) -> Text {
    match self {
      :unknown_labware(name) => "no item on the deck is named {name}"
      :below_floor => "a margin can't be less than {margin_floor} µm"
      :above_deck_margin => "a shrunk margin can't be more than the deck's own"
    }
  }
}

// Sets a smaller margin above one item, for when it's too tall to clear otherwise. This is the only
// way to get less than the standard margin, so that a lab can forbid it by name.
pub restricted fn Deck.shrink_margin(edit self, name: Str, margin: Int) fails ShrinkError {
  weakens "The tool may pass as close as 0.5 mm above this labware, so a small error in its height or seating can cause a crash."
  claim succeeds == (500 <= margin <= @margin and has_item_named(@labware, name))
  claim if fails :unknown_labware(given) { given == name and not has_item_named(@labware, name) }
  claim if fails :below_floor { margin < 500 }
  claim if fails :above_deck_margin { margin > @margin }
  claim if succeeds { @margin_for(name) == margin } else { identical(self, old self) }
  claim every other: Text {
    other == name or @margin_for(other) == (old self).margin_for(other)
  }

  if not @labware.any(item => item.name == name) { fail :unknown_labware(name) }
  if margin < margin_floor { fail :below_floor }
  if margin > @margin { fail :above_deck_margin }
  @shrunk_margins.set(name, margin)
}

// The length is how far the tool reaches below the gantry's Z.
pub data Tool { length: Length, footprint: Footprint, load: LoadState }

// Forgetting a load would cause a crash, so a tool has to say that it's empty. A `Load?` wouldn't
// do, since a file that left it out or misspelled it would be read as none.
pub type LoadState = empty | carrying(Load)

// What a tool carries, such as tips or a plate. The overhang is how far it reaches below the tool.
pub data Load { overhang: Length, footprint: Footprint }

fn Tool.full_length(self) -> Int {
  match @load {
    :empty => @length
    :carrying(load) => @length + load.overhang
  }
}

fn Tool.passes_over(self, move: Move, item: Labware, side: Length) -> Bool {
  sweep.passes_over(@footprint, move, item.footprint, side)
    or (@load is :carrying(load) and sweep.passes_over(load.footprint, move, item.footprint, side))
}

// A move's answer: the gantry's Z above the deck's surface, or why there isn't one.
pub type Verdict = travel_at(Length) | refused(Refusal)

// The obstacle is the item that sets the needed height, or none if the bare deck does.
pub data Refusal { needed: Int, ceiling: Length, obstacle: Text? }

Refusal is Shown {
  fn text(self) -> Text {
    "clearing {@obstacle else "the deck"} needs Z = {@needed} µm, but the ceiling is {@ceiling} µm"
  }
}

// Returns one verdict for each move, in order. A refused move doesn't affect the others.
pub fn Deck.plan(self, tool: Tool, moves: [Move]) -> List<Verdict> {
  claim result.size == moves.size
  claim every i, move in moves { @is_right_verdict(tool, move, result[i]) }

  // So the laws in proved.stet, which are about one move, hold for a whole plan too.
  claim every i, move in moves { result[i] == @plan_move(tool, move) }

  moves.map(move => @plan_move(tool, move))
}

// Returns the lowest safe height for a move, or refuses the move if that's above the ceiling.
pub fn Deck.plan_move(self, tool: Tool, move: Move) -> Verdict {
  claim @is_right_verdict(tool, move, result)

  @plan_widened(tool, move, side: 0)
}

// Plans a move as if the tool's footprint and the load's were wider by `side` on all four sides.
fn Deck.plan_widened(self, tool: Tool, move: Move, side: Length) -> Verdict {
  claim @is_right_if_widened(tool, move, result, side)

  // This is the lowest that the bottom of the tool or its load may go, given the items so far.
  var bottom: Int = @margin, obstacle: Str? = none
  for at, item in @labware {
    // It clears the items so far,
    invariant @clears(@labware[..at], tool, move, bottom + tool.full_length(), side)

    // and a micrometre less wouldn't.
    invariant not @clears(@labware[..at], tool, move, bottom + tool.full_length() - 1, side)

    // The obstacle is what's in the way there.
    invariant @is_to_blame(obstacle, @labware[..at], tool, move, bottom + tool.full_length(), side)

    if not tool.passes_over(move, item, side) { continue }
    above_item = item.height + @margin_for(item.name)
    if above_item > bottom {
      bottom = above_item
      obstacle = item.name
    }
  }

  needed = bottom + tool.full_length()
  if needed > @ceiling {
    return :refused(Refusal { needed, ceiling: @ceiling, obstacle })
  }

  :travel_at(needed)
}

// The rule for a move, in the terms of SPEC.md.
pub spec fn Deck.is_right_verdict(self, tool: Tool, move: Move, verdict: Verdict) -> Bool {
  @is_right_if_widened(tool, move, verdict, side: 0)
}

// Here and below, the tool's footprint and the load's are wider by `side` on all four sides.
pub spec fn Deck.is_right_if_widened(
  self,
  tool: Tool,
  move: Move,
  verdict: Verdict,
  side: Length,
) -> Bool {
  match verdict {
    :travel_at(height) => @is_lowest_safe(tool, move, height, side) and height <= @ceiling
    :refused(refusal) => @is_lowest_safe(tool, move, refusal.needed, side)
      and refusal.needed > @ceiling
      and refusal.ceiling == @ceiling
      and @is_to_blame(refusal.obstacle, @labware, tool, move, refusal.needed, side)
  }
}

pub spec fn Deck.is_lowest_safe(self, tool: Tool, move: Move, height: Int, side: Length) -> Bool {
  @clears(@labware, tool, move, height, side)
    and not @clears(@labware, tool, move, height - 1, side)
}

// Whether a move at this height keeps its margin from the deck's surface, and from each of these
// items that it passes over.
pub spec fn Deck.clears(
  self,
  items: [Labware],
  tool: Tool,
  move: Move,
  height: Int,
  side: Length,
) -> Bool {
  height >= tool.loaded_length() + @margin and every item in items {
    if tool.sweeps(move, item, side) {
      height >= item.height + tool.loaded_length() + @margin_for(item.name)
    }
  }
}

// Whether the obstacle is the first thing that a micrometre less would come too close to, taking
// the deck's surface first, and then these items in order.
pub spec fn Deck.is_to_blame(
  self,
  obstacle: Str?,
  items: [Labware],
  tool: Tool,
  move: Move,
  height: Int,
  side: Length,
) -> Bool {
  name = obstacle else return not @clears([], tool, move, height - 1, side)
  any i, item in items {
    item.name == name
      and @clears(items[..i], tool, move, height - 1, side)
      and not @clears([item], tool, move, height - 1, side)
  }
}

pub spec fn Tool.loaded_length(self) -> Int {
  if @load is :carrying(load) { @length + load.overhang } else { @length }
}

// Whether the item is under the swept path of the tool or of its load.
pub spec fn Tool.sweeps(self, move: Move, item: Labware, side: Length) -> Bool {
  sweep.is_ever_over(@footprint, move, item.footprint, side)
    or (@load is :carrying(load) and sweep.is_ever_over(load.footprint, move, item.footprint, side))
}
