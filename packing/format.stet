// A layout and a base, with tables that say where each copy's offset is, so that a call on one
// clock has little to work out.
//
// Such a call mostly waits for its row to come from memory. The processor overlaps those waits for
// as many calls as fit its window of instructions, so each instruction that's saved here counts.

import ./lanes { stray_mark }
import ./layout { Layout }

pub type Shift = Int where 0 <= it < 64

// Where a copy's offset is in a row. Adding `unit` to its word adds 1 to it.
pub data Place { word: Size, shift: Shift, unit: u64 }

pub type Format {
  pub readonly layout: Layout,
  pub readonly base: List<u64>,
  pub readonly places: List<Place>,
  pub readonly max_offset: u64,
  pub readonly misfit_bits: u64,  // A word that has one of these has overflowed, or is a stray's.
}

pub Format is Equal

// Lowers the base where a full lane would pass the largest u64. So no offset stands for a counter
// that has wrapped, and a counter below the base wraps to more than a lane holds.
pub fn Format.new(layout: Layout, base: [u64]) -> Format {
  require base.size <= layout.lanes()

  width = layout.width
  Format {
    layout,
    base: base.map(low => min(low, u64.max_value() - width.max_offset())),
    places: List.filled_by(base.size, i => {
      shift = i % width.lanes * width.bits
      Place { word: i / width.lanes, shift, unit: u64(1) << shift }
    }),
    max_offset: width.max_offset(),
    misfit_bits: width.guards | stray_mark,
  }
}

pub inline fn Format.counter(self, row: [u64], copy_number: Size) -> u64 {
  place = @places[copy_number]
  @base[copy_number] + ((row[place.word] >> place.shift) & @max_offset)
}

// Adds 1 to a counter of the row at `start`. Returns false, and changes nothing, if its lane is
// full or the row is a stray's.
pub inline fn Format.increment(self, edit rows: [u64], start: Size, copy_number: Size) -> Bool {
  place = @places[copy_number]
  edit word = rows[start + place.word]
  incremented = word + place.unit
  if incremented & @misfit_bits != 0 { return false }
  word = incremented
  true
}
