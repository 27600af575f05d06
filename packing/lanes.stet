// Arithmetic on all the lanes of a word at once.
//
// A word is cut into lanes of one width, starting from its lowest bit. The top bit of each lane is
// its guard, and the others hold an offset. These are the two lowest lanes at a width of 4 bits:
//
//   … g o o o g o o o
//
// A stored word has its guards clear. Setting them before a subtraction gives each lane a bit of
// its own to borrow, so no borrow crosses into the next lane, and the guards that are left say
// which lanes didn't need it.

part proofs/lanes

// Bit 63 is a guard or is unused at every width, so it can mark a word that doesn't hold lanes.
pub const stray_mark: u64 = 1 << 63

pub type LaneBits = Int where 2 <= it <= 64
pub type LaneCount = Int where 1 <= it <= 32

// Any other width would have as many lanes as one of these, with less room in each.
pub table Width | bits: LaneBits | lanes: LaneCount | guards: u64 {
  bits2         | 2              | 32               | 0xaaaa_aaaa_aaaa_aaaa
  bits3         | 3              | 21               | 0x4924_9249_2492_4924
  bits4         | 4              | 16               | 0x8888_8888_8888_8888
  bits5         | 5              | 12               | 0x0842_1084_2108_4210
  bits6         | 6              | 10               | 0x0820_8208_2082_0820
  bits7         | 7              | 9                | 0x4081_0204_0810_2040
  bits8         | 8              | 8                | 0x8080_8080_8080_8080
  bits9         | 9              | 7                | 0x4020_1008_0402_0100
  bits10        | 10             | 6                | 0x0802_0080_2008_0200
  bits12        | 12             | 5                | 0x0800_8008_0080_0800
  bits16        | 16             | 4                | 0x8000_8000_8000_8000
  bits21        | 21             | 3                | 0x4000_0200_0010_0000
  bits32        | 32             | 2                | 0x8000_0000_8000_0000
  bits64        | 64             | 1                | 0x8000_0000_0000_0000
}

pub fn Width.max_offset(self) -> u64 { (u64(1) << (@bits - 1)) - 1 }

// The bits of all the lanes, but for their guards.
pub inline fn Width.offset_bits(self) -> u64 { @guards -% (@guards >> (@bits - 1)) }

pub fn Width.offset(self, word: u64, lane: Int) -> u64 {
  require 0 <= lane < @lanes

  (word >> (lane * @bits)) & @max_offset()
}

// Returns the guards of the lanes in which a's offset is less than b's.
pub inline fn Width.behind(self, a: u64, b: u64) -> u64 { ~((a | @guards) -% b) & @guards }

// Returns a word that has the larger of the two offsets in each lane.
pub inline fn Width.larger(self, a: u64, b: u64) -> u64 {
  behind = @behind(a, b)

  // Taking a lane's lowest bit from its guard sets all the bits between them.
  from_b = behind -% (behind >> (@bits - 1))
  a ^ ((a ^ b) & from_b)
}

// Whether a word has nothing but offsets, so its guards and its unused bits are clear.
pub spec fn Width.is_clean(self, word: u64) -> Bool {
  opaque
  word & ~(@guards -% (@guards >> (@bits - 1))) == 0
}

// The offset in one lane of a word.
pub spec fn Width.lane(self, word: u64, lane: Int) -> u64 {
  opaque
  if 0 <= lane < @lanes { (word >> (lane * @bits)) & @max_offset() } else { 0 }
}
