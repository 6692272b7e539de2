// Packs bounded fields, options and variants into a single number by counting their possibilities,
// so that no field wastes a fraction of a bit.

pub module

part shapes, values, counting, bit_fields, ranges, choices, selections
part packing, unpacking, ordering, storage, places, members
part report, parts, levels, printing
part proofs/counting, proofs/numbering, proofs/reading, proofs/replacing, proofs/bit_fields
part proofs/levels, proofs/selecting, proofs/membership, proofs/ranging, proofs/storing

import big { Nat }
import unicode
import ./arrangements
import ./binomials { Binomial, choose }
import ./decimals
import ./digits { Digits, Radix }
import ./number { values_of }
import ./sets

// A packed value, or a count of values. It's a whole number of any size.
pub type Number = number.Number
