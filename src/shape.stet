// How a fingerprint is divided between a table's addresses and its slots, and when that may change.
//
// A fingerprint's high bits are its *home*, which is the slot where it belongs. Only its low bits,
// the *remainder*, are stored. A doubling moves the remainder's top bit into the home.
import bytes { Bytes }

// Fingerprints and slot numbers have to fit in a Size.
pub const max_fingerprint_bits = 56

// A table has at least four homes, so that three quarters of them is a whole number.
const min_address_bits = 2

pub type Fingerprint = Int where 0 <= it < 1 << max_fingerprint_bits
pub type FingerprintBits = Int where min_address_bits < it <= max_fingerprint_bits
pub type AddressBits = Int where min_address_bits <= it < max_fingerprint_bits
pub type RemainderBits = Int where 1 <= it <= max_fingerprint_bits - min_address_bits

pub type Shape {
  pub readonly address_bits: AddressBits,
  pub readonly remainder_bits: RemainderBits,
  pub readonly min_remainder_bits: RemainderBits,
} where address_bits + remainder_bits <= max_fingerprint_bits
  // No table ever has fewer bits in a slot than the operator asked for.
  claim @remainder_bits >= @min_remainder_bits

pub Shape is Bytes

// Returns the smallest shape that holds `capacity` names before it has to double, or none if that
// would leave too few bits in a slot.
pub fn smallest_for(
  capacity: Int,
  fingerprint_bits: FingerprintBits,
  min_remainder_bits: RemainderBits,
) -> Shape? {
  claim if result is some(shape) {
    shape.capacity() >= capacity
      and shape.fingerprint_bits() == fingerprint_bits
      and shape.min_remainder_bits == min_remainder_bits
  }

  for address_bits in min_address_bits..=fingerprint_bits - min_remainder_bits {
    remainder_bits = fingerprint_bits - address_bits
    shape = Shape { address_bits, remainder_bits, min_remainder_bits }
    if shape.capacity() >= capacity { return shape }
  }

  none
}

// Like `smallest_for`, but settles for the largest shape, if the bits allow any.
pub fn best_for(
  names: Size,
  fingerprint_bits: FingerprintBits,
  min_remainder_bits: RemainderBits,
) -> Shape? {
  claim (result is none) == (fingerprint_bits - min_remainder_bits < min_address_bits)
  claim if result is some(shape) {
    shape.fingerprint_bits() == fingerprint_bits and shape.min_remainder_bits == min_remainder_bits
  }

  // The names fill it to 75% at most, unless it can't be larger, and would overfill half of it.
  claim if result is some(shape) {
    (4 * names <= 3 * shape.homes() or shape.remainder_bits == min_remainder_bits)
      and (8 * names > 3 * shape.homes() or shape.homes() == 4)
  }

  most_bits = AddressBits.of(fingerprint_bits - min_remainder_bits) else return none
  smallest_for(names, fingerprint_bits, min_remainder_bits)
    else Shape { address_bits: most_bits, remainder_bits: min_remainder_bits, min_remainder_bits }
}

pub fn Shape.fingerprint_bits(self) -> FingerprintBits { @address_bits + @remainder_bits }

pub fn Shape.homes(self) -> Size { 1 << @address_bits }

// How many slots may be in use before a doubling begins. Runs get long quickly above this load.
pub fn Shape.capacity(self) -> Size { @homes() / 4 * 3 }

// How many slots may be in use in a table that can't double.
pub fn Shape.slot_limit(self) -> Size { @homes() * 19 / 20 }

pub fn Shape.fingerprint_of(self, hash: u64) -> Fingerprint {
  claim result < 1 << @fingerprint_bits()

  Int(hash >> (64 - @fingerprint_bits()))
}

pub fn Shape.home(self, fingerprint: Fingerprint) -> Size { fingerprint >> @remainder_bits }

pub fn Shape.remainder(self, fingerprint: Fingerprint) -> Size {
  fingerprint & ((1 << @remainder_bits) - 1)
}

pub fn Shape.join(self, home: Size, remainder: Size) -> Fingerprint {
  claim if remainder < 1 << @remainder_bits {
    @home(result) == home and @remainder(result) == remainder
  }

  (home << @remainder_bits) + remainder
}

// Returns the shape with twice the homes, or none if too few bits would remain in a slot.
pub fn Shape.doubled(self) -> Shape? {
  claim (result is none) == (@remainder_bits - 1 < @min_remainder_bits)
  claim if result is some(larger) {
    larger.homes() == 2 * @homes()
      and larger.fingerprint_bits() == @fingerprint_bits()
      and larger.min_remainder_bits == @min_remainder_bits
  }

  if @remainder_bits == @min_remainder_bits { return none }
  Shape { ..self, address_bits: @address_bits + 1, remainder_bits: @remainder_bits - 1 }
}

// The chance that a name that was never added has one of `distinct` stored fingerprints. A doubling
// keeps every bit of each fingerprint, so it doesn't change this.
pub fn Shape.error_rate(self, distinct: Size) -> F64 {
  F64(distinct) / F64(1 << @fingerprint_bits())
}

// A slot's position and contents give back the whole fingerprint, so a doubling needs no names.
pub proof fn nothing_is_lost_by_splitting(shape: Shape, fingerprint: Fingerprint) {
  claim shape.join(shape.home(fingerprint), shape.remainder(fingerprint)) == fingerprint
}

// A name has the same fingerprint after a doubling, and its home splits into two neighbors.
pub proof fn doubling_moves_one_bit(shape: Shape, hash: u64) {
  claim if shape.doubled() is some(larger) {
    fingerprint = shape.fingerprint_of(hash)
    larger.fingerprint_of(hash) == fingerprint
      and larger.home(fingerprint) / 2 == shape.home(fingerprint)
  }
}

pub proof fn every_name_has_a_home(shape: Shape, hash: u64) {
  claim shape.home(shape.fingerprint_of(hash)) < shape.homes()
}
