// Why rounding can't take a similarity out of its range.

part of samplemap

proof fn share_is_a_fraction(ours: F64, shared: F64, theirs: F64) {
  require 0.0 <= ours <= above_any_count
  require 0.0 <= shared <= above_any_count
  require 0.0 <= theirs <= above_any_count
  require ours >= 1.0 or shared >= 1.0 or theirs >= 1.0
  claim 0.0 <= shared / (ours + shared + theirs) <= 1.0
}
