// A size-limited map that keeps the keys with the smallest hashes, so that separate maps keep the
// same keys and can still be joined and compared.

pub module

import ./hashing

pub trait SampleKey = hashing.SampleKey
pub type Hasher = hashing.Hasher
