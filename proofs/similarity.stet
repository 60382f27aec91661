// Why rounding can't take a similarity out of its range.

part of samplemap

proof fn share_is_a_fraction(ours: F64, shared: F64, theirs: F64) {
  require 0.0 <= ours <= 1e40, 0.0 <= shared <= 1e40, 0.0 <= theirs <= 1e40
  require ours >= 1.0 or shared >= 1.0 or theirs >= 1.0
  claim 0.0 <= shared / (ours + shared + theirs) <= 1.0
}
