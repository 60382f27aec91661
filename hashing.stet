// Gives each key its hash. Services compare maps that were made by different builds, so these
// hashes can never change. README.md defines them, proofs/hash_definition.stet holds the code to
// that, and hashing.tests pins them. Users keep a copy of this code: see the top of sending.stet.

part proofs/hash_definition

import siphash
import uuid

// Hashes have 53 bits, so that a threshold is exact as an F64 and in anyone's JSON reader.
pub const hash_limit = 1 << 53

pub type Hash = Int where 0 < it < hash_limit

// A type that can be a SampleMap's key. Add each field that `==` compares, in a fixed order:
//
//     Account is SampleKey {
//       fn add_to(self, hasher: Hasher) -> Hasher { hasher.add(@region).add(@number) }
//     }
//
// Each key has to add something, so begin a list with its size, and a variant with its case's
// number. Otherwise it would be kept under every seed, and estimates would count it many times.
pub trait SampleKey {
  add_to(self, hasher: Hasher) -> Hasher uses nothing
    claim result.has_part
}

// A hash that's being worked out. The seed is mixed in with each part that's added.
pub type Hasher { seed: u64, state: u64, pub readonly has_part: Bool }

// Returns the hasher with one more part of a key.
pub fn Hasher.add(self, part: any SampleKey) -> Hasher {
  claim result.has_part

  part.add_to(self)
}

// Adds some bytes as one part. Parts don't run together, so ("ab", "c") differs from ("a", "bc").
pub fn Hasher.add_bytes(self, bytes: [u8]) -> Hasher {
  claim result.has_part
  claim result.seed == @seed and result.state == next_state(@seed, @state, bytes)

  var secret = [u8(0); 16]
  secret[..8].copy_from(@seed.le_bytes())
  Hasher { seed: @seed, state: siphash.siphash13(secret, @state, bytes), has_part: true }
}

pub fn hash_of<K: SampleKey>(key: K, seed: u64) -> Hash {
  // The hash is odd, so no threshold is ever 0, which estimates would have to divide by.
  Int(key.add_to(Hasher { seed, state: 0, has_part: false }).state >> 11) | 1
}

pub Text is SampleKey {
  fn add_to(self, hasher: Hasher) -> Hasher { hasher.add_bytes(self) }
}

pub Str is SampleKey {
  fn add_to(self, hasher: Hasher) -> Hasher { hasher.add_bytes(self) }
}

pub u64 is SampleKey {
  fn add_to(self, hasher: Hasher) -> Hasher { hasher.add_bytes(@le_bytes()) }
}

// A number has the same hash in each integer type that holds it.
pub Int is SampleKey {
  fn add_to(self, hasher: Hasher) -> Hasher { hasher.add(u64.wrap(self)) }
}

pub u32 is SampleKey {
  fn add_to(self, hasher: Hasher) -> Hasher { hasher.add(u64(self)) }
}

pub uuid.Uuid is SampleKey {
  fn add_to(self, hasher: Hasher) -> Hasher { hasher.add_bytes(@bytes()) }
}

type Pair<A, B> = (A, B)

pub Pair<A: SampleKey, B: SampleKey> is SampleKey {
  fn add_to(self, hasher: Hasher) -> Hasher { hasher.add(self.0).add(self.1) }
}
