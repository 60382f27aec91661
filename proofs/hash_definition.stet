// README.md's definition of the hash, and proofs that each kind of key follows it.

part of hashing

spec fn next_state(seed: u64, state: u64, part: [u8]) -> u64 {
  siphash.siphash_with_prefix_spec(
    seed.le_bytes()[..] + [0, 0, 0, 0, 0, 0, 0, 0],
    state,
    part,
    1,
    3,
  )
}

spec fn hash_from(state: u64) -> Int { Int(state >> 11) | 1 }

// The hash of a key that has one part.
spec fn defined_hash(seed: u64, part: [u8]) -> Int { hash_from(next_state(seed, 0, part)) }

pub proof fn text_is_hashed_as_its_bytes(text: Text, borrowed: Str, seed: u64) {
  claim hash_of<Text>(text, seed) == defined_hash(seed, text.bytes)
  claim hash_of<Str>(borrowed, seed) == defined_hash(seed, borrowed.bytes)
}

pub proof fn a_number_is_hashed_as_8_bytes(int: Int, small: u32, large: u64, seed: u64) {
  claim hash_of<Int>(int, seed) == defined_hash(seed, u64.wrap(int).le_bytes())
  claim hash_of<u32>(small, seed) == defined_hash(seed, u64(small).le_bytes())
  claim hash_of<u64>(large, seed) == defined_hash(seed, large.le_bytes())
}

pub proof fn a_uuid_is_hashed_as_16_bytes(id: uuid.Uuid, seed: u64) {
  claim hash_of(id, seed) == defined_hash(seed, id.bytes())
}

pub proof fn a_pair_is_hashed_in_order(first: Text, second: Text, seed: u64) {
  claim hash_of<(Text, Text)>((first, second), seed)
    == hash_from(next_state(seed, next_state(seed, 0, first.bytes), second.bytes))
}
