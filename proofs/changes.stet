// Each way of changing one row, or the number of rows or copies, leaves a list valid.

part of laneclocks

proof fn segment_is_there(clock: Int, size: Int, segment_bits: SegmentBits) {
  require 0 <= clock < size

  claim 0 <= clock >> segment_bits < segments_for(size, segment_bits)
}

proof fn segments_grow(size: Int, segment_bits: SegmentBits) {
  require 0 <= size

  spec is_new = size % (1 << segment_bits) == 0
  claim segments_for(size + 1, segment_bits) == segments_for(size, segment_bits) + Int(is_new)

  claim (size >> segment_bits == segments_for(size, segment_bits)) == is_new

  claim segments_for(size, segment_bits) == (size + (1 << segment_bits) - 1) / (1 << segment_bits)
}

// What a valid list says about one of its clocks.
proof fn clock_is_sound(stored: Stored, clock: Int) {
  require stored.is_valid(), 0 <= clock < stored.size

  spec words = stored.format.layout.words
  spec row = stored.row(clock)
  claim 0 <= clock >> stored.segment_bits < stored.strays.size
  claim stored.rows.size == stored.size * words
  claim 0 <= clock * words <= stored.rows.size - words
    and row == stored.rows[clock * words..clock * words + words]
  claim strays.is_sound(stored.format, row, stored.strays_near(clock))
  claim chunks.is_whole(stored.strays_near(clock), stored.format.base.size)
  claim every i: Size {
    stored.edits(clock, i) == strays.edits(stored.format, row, stored.strays_near(clock), i)
  }
}

proof fn one_clock_changed(now: Stored, was: Stored, clock: Int) {
  spec segment = clock >> was.segment_bits

  require was.is_valid(), 0 <= clock < was.size, now.strays.size == was.strays.size
  require identical(now.format, was.format),
    now.size == was.size,
    now.segment_bits == was.segment_bits
  require chunks.is_same_but(now.rows, was.rows, clock, was.format.layout.words)
  require every s in 0..now.strays.size { s == segment or now.strays[s] == was.strays[s] }
  require strays.is_rewritten(
    was.format,
    now.row(clock),
    now.strays_near(clock),
    was.row(clock),
    was.strays_near(clock),
  )

  claim now.is_valid()
  claim every i: Size {
    now.edits(clock, i) == strays.edits(now.format, now.row(clock), now.strays_near(clock), i)
  }

  claim every other: Size {
    every i: Size { other == clock or now.edits(other, i) == was.edits(other, i) }
  }

  prove every other in 0..was.size {
    other == clock
      or (now.row(other) == was.row(other)
        and strays.is_sound(now.format, now.row(other), now.strays_near(other))
        and (other >> was.segment_bits != segment
          or strays.are_apart(now.row(clock), now.row(other)))
        and (strays.number_of(was.row(other)) < 0
          or chunk_of(
            now.strays_near(other),
            strays.number_of(was.row(other)),
            was.format.base.size,
          )
            == chunk_of(
              was.strays_near(other),
              strays.number_of(was.row(other)),
              was.format.base.size,
            )))
  }
}

// A row was changed where it is, and is packed.
proof fn one_row_changed(now: Stored, was: Stored, clock: Int) {
  require was.is_valid(), 0 <= clock < was.size, identical(now, Stored { ..was, rows: now.rows })
  require was.format.has_changed_only(now.rows, was.rows, clock)

  claim now.is_valid()
  claim every i: Size {
    now.edits(clock, i) == now.format.counter_in(now.row(clock), i)
  }

  claim every other: Size {
    every i: Size { other == clock or now.edits(other, i) == was.edits(other, i) }
  }

  one_clock_changed(now, was, clock)
}

proof fn zeros_are_valid(stored: Stored) {
  require stored.rows.size == stored.size * stored.format.layout.words
  require stored.strays.size == segments_for(stored.size, stored.segment_bits)
  require every word in stored.rows { word == 0 }, every whole in stored.strays { whole.size == 0 }
  require every low in stored.format.base { low == 0 }

  claim stored.is_valid()
  claim every clock: Size {
    every i: Size { stored.edits(clock, i) == 0 }
  }

  prove every clock in 0..stored.size {
    stored.format.is_packed(stored.row(clock))
      and stored.format.holds(stored.row(clock), stored.format.base)
  }
}

proof fn packed_rows_are_valid(stored: Stored) {
  spec format = stored.format

  require stored.rows.size == stored.size * format.layout.words
  require stored.strays.size == stored.size.ceil_div(1 << stored.segment_bits)
  require every whole in stored.strays { whole.size == 0 }
  require every clock in 0..stored.size { format.is_packed(stored.row(clock)) }

  claim stored.is_valid()
  claim every clock in 0..stored.size {
    every i: Size {
      stored.edits(clock, i) == format.counter_in(stored.row(clock), i)
    }
  }

  claim format.base.has(u64.max_value() - format.max_offset) or stored.has_room()
}

proof fn row_added(now: Stored, was: Stored) {
  spec words = was.format.layout.words

  require was.is_valid(), now.size == was.size + 1
  require identical(now.format, was.format), now.segment_bits == was.segment_bits
  require now.rows.size == was.rows.size + words, now.rows[..was.rows.size] == was.rows
  require now.format.is_packed(now.rows[was.rows.size..])
  require now.strays.size == was.strays.size + Int(was.size >> was.segment_bits == was.strays.size)
  require every s in 0..now.strays.size { now.strays[s] == (was.strays.get(s) else []) }

  claim now.is_valid()
  claim every i: Size {
    now.edits(was.size, i) == now.format.counter_in(now.rows[was.rows.size..], i)
  }

  claim every clock: Size {
    every i: Size {
      clock == was.size or now.edits(clock, i) == was.edits(clock, i)
    }
  }

  segments_grow(was.size, was.segment_bits)
  chunks.chunk_is_slice(now.rows, was.size, words)
  prove every clock in 0..was.size {
    now.row(clock) == was.row(clock) and now.strays_near(clock) == was.strays_near(clock)
  }
}

// The last row is dropped, and `clock` has the row that `source` had.
proof fn row_removed(now: Stored, was: Stored, clock: Int, source: Int) {
  spec words = was.format.layout.words
  spec last = was.size - 1

  require was.is_valid(), 0 <= clock <= last, now.size == last, source == clock or source == last
  require source >> was.segment_bits == clock >> was.segment_bits
    or was.format.is_packed(was.row(source))
  require identical(now.format, was.format), now.segment_bits == was.segment_bits
  require now.rows.size == last * words
  require every at in 0..now.rows.size {
    now.rows[at] == item_or_zero(
      was.rows,
      if clock * words <= at < clock * words + words {
        at - clock * words + source * words
      } else {
        at
      },
    )
  }

  require now.strays.size == was.strays.size - Int(last % (1 << was.segment_bits) == 0)
  require every s in 0..now.strays.size { now.strays[s] == was.strays[s] }

  claim now.is_valid()
  claim every other: Size {
    every i: Size {
      now.edits(other, i)
        == if other >= last {
          0
        } else {
          was.edits(if other == clock { source } else { other }, i)
        }
    }
  } by {
    unfold now.edits(other, i)
    unfold was.edits(if other == clock { source } else { other }, i)
  }

  unfold was.is_valid()
  segments_grow(last, was.segment_bits)
  prove every other in 0..last {
    now.row(other) == was.row(if other == clock { source } else { other })
  } by {
    chunks.same_or_apart(other, last, words)
    chunks.same_or_apart(other, clock, words)
    chunks.same_or_apart(source, was.size, words)
    chunks.chunk_is_slice(now.rows, other, words)
    chunks.chunk_is_slice(was.rows, other, words)
    chunks.chunk_is_slice(was.rows, source, words)
  }

  prove every other in 0..last { now.strays_near(other) == was.strays_near(other) } by {
    segment_is_there(other, last, was.segment_bits)
  }
}

// The new copies take spare lanes, which hold 0, and each stray gets zeros for them.
proof fn lanes_taken(now: Stored, was: Stored, count: Int) {
  spec copies = was.format.base.size

  require was.is_valid(), count >= 0, now.format.layout == was.format.layout
  require now.size == was.size, now.segment_bits == was.segment_bits, now.rows == was.rows
  require strays.is_padded(now.format.base, was.format.base, count),
    now.strays.size == was.strays.size
  require every s in 0..now.strays.size {
    strays.is_widened(now.strays[s], was.strays[s], copies, count)
  }

  claim now.is_valid()
  claim every clock: Size {
    every i: Size { now.edits(clock, i) == was.edits(clock, i) }
  } by {
    unfold now.edits(clock, i)
    unfold was.edits(clock, i)
  }

  unfold was.is_valid()
  prove every clock in 0..was.size {
    strays.is_sound(now.format, now.row(clock), now.strays_near(clock)) and every i: Size {
      strays.edits(now.format, now.row(clock), now.strays_near(clock), i)
        == strays.edits(was.format, was.row(clock), was.strays_near(clock), i)
    }
  } by {
    segment_is_there(clock, was.size, was.segment_bits)
    unfold was.format.layout.is_packed(was.row(clock), copies)
    unfold was.format.layout.is_packed(was.row(clock), copies + count)
  }
}

// A format's other tables make no difference.
proof fn tables_added(now: Stored, was: Stored) {
  require was.is_valid(), identical(now, Stored { ..was, format: now.format })
  require now.format.layout == was.format.layout, now.format.base == was.format.base

  claim now.is_valid()
  claim every clock: Size {
    every i: Size { now.edits(clock, i) == was.edits(clock, i) }
  }
}
