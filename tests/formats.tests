// Other builds read what a map writes, so none of these samples can change. They were worked out
// without this package, from README.md's hash and Stet's description of its formats.
import bytes { Anywhere, Bytes }
import codec
import json { Json }
import uuid
import ../samplemap { Hasher, SampleKey, SampleMap }

data Sample { json: Text, hex: Text }

// Puts three keys in a map with room for two, and expects the sample to be that map.
fn expect_pinned<K: Key + Copy + Owned + SampleKey + Json + Bytes<Anywhere>>(
  keys: [K],
  sample: Sample,
) {
  var map = SampleMap<K, Int>.new(2, 7)
  for i, key in keys { map.put(key, i + 1) }
  expect_written_as(map, sample)
}

fn expect_written_as<K: Key + Copy + Owned + SampleKey + Json + Bytes<Anywhere>>(
  map: SampleMap<K, Int>,
  sample: Sample,
) {
  saved = codec.from_hex(sample.hex) else panic("the sample is hex")
  from_json = json.try_decode<SampleMap<K, Int>>(sample.json) else panic("the JSON was refused")
  from_bytes = bytes.try_decode<SampleMap<K, Int>>(saved) else panic("the bytes were refused")
  for copied in [from_json, from_bytes] {
    expect copied.capacity == map.capacity and copied.seed == map.seed
    expect copied.threshold == map.threshold and copied.entries == map.entries
    expect copied.names == map.names

    // This writes the copy, which has the sample's order. `map` may have its entries in any order.
    expect json.encode(copied) == sample.json
    expect codec.hex(bytes.encode(copied)) == sample.hex
  }
}

test "a map with Text keys is written as it always was" {
  expect_pinned<Text>(["ann", "Zoë", "bo"], Sample {
    json: `{"capacity":2,"seed":7,"threshold":6907358544328745,"entries":{"ann":1,"bo":3}}`,
    hex: "8491a5c1bae9ecabed021e29f85ebc348a18076443616e6e0142626f03",
  })
}

test "a map with integer keys is written as it always was" {
  start = `{"capacity":2,"seed":7,"threshold":8849890406159547,`
  expect_pinned<Int>([-1, 300, 42], Sample {
    json: start + `"entries":[[-1,1],[300,2]]}`,
    hex: "8491a5c1bae9ecabed021ebbd4f5aded701f07642001192c0102",
  })

  expect_pinned<u32>([0, u32.max_value(), 42], Sample {
    json: start + `"entries":[[0,1],[4294967295,2]]}`,
    hex: "8491a5c1bae9ecabed021ebbd4f5aded701f076400011bffffffff02",
  })

  expect_pinned<u64>([u64.max_value(), 0, 42], Sample {
    json: start + `"entries":[[18446744073709551615,1],[0,2]]}`,
    hex: "8491a5c1bae9ecabed021ebbd4f5aded701f07641fffffffffffffffff010002",
  })
}

test "a map with UUID keys is written as it always was" {
  expect_pinned([uuid.dns_namespace, uuid.url_namespace, uuid.nil], Sample {
    json: `{"capacity":2,"seed":7,"threshold":8644444169679691,"entries":`
      + `{"6ba7b810-9dad-11d1-80b4-00c04fd430c8":1,"6ba7b811-9dad-11d1-80b4-00c04fd430c8":2}}`,
    hex: "8491a5c1bae9ecabed021e4bb3038013b61e0764"
      + "621fd111ad9d10b8a76b1fc830d44fc000b48001621fd111ad9d11b8a76b1fc830d44fc000b48002",
  })
}

test "a map with pairs for keys is written as it always was" {
  expect_pinned<(Text, Int)>([("eu", 42), ("us", 42), ("eu", 1)], Sample {
    json: `{"capacity":2,"seed":7,"threshold":6151313616885227,`
      + `"entries":[[["eu",42],1],[["us",42],2]]}`,
    hex: "8491a5c1bae9ecabed021eeb55094f96da15076462426575182a0162427573182a02",
  })
}

data Account is Json, Bytes { region: Text, number: Int }

Account is SampleKey {
  fn add_to(self, hasher: Hasher) -> Hasher { hasher.add(@region).add(@number) }
}

test "a map with records for keys is written as it always was" {
  accounts = [
    Account { region: "eu", number: 42 },
    Account { region: "us", number: 42 },
    Account { region: "eu", number: 1 },
  ]

  expect_pinned(accounts, Sample {
    json: `{"capacity":2,"seed":7,"threshold":6151313616885227,`
      + `"entries":[[{"region":"eu","number":42},1],[{"region":"us","number":42},2]]}`,
    hex: "8491a5c1bae9ecabed021eeb55094f96da15076482766b67fd182a4265750182766b67fd182a42757302",
  })
}

test "an empty map with the largest capacity and seed is written as it always was" {
  expect_written_as(SampleMap<Int, Int>.new(Int.max_value(), u64.max_value()), Sample {
    json: `{"capacity":9223372036854775807,"seed":18446744073709551615,`
      + `"threshold":9007199254740992,"entries":[]}`,
    hex: "8491a5c1bae9ecabed1fffffffffffffff7f1e000000000000201fffffffffffffffff60",
  })
}

test "a left join is written as it always was" {
  var visits = SampleMap<Text, Int>.new(2, 7)
  visits.put("ann", 3)
  joined = visits.left_join(SampleMap<Text, Int>.new(2, 7))
  expect codec.hex(bytes.encode(joined)) == "8491a5c1bae9ecabed021e00000000000020076243616e6e6203e0"
  expect json.encode(joined)
    == `{"capacity":2,"seed":7,"threshold":9007199254740992,"entries":{"ann":[3,null]}}`
}

test "a map with names is written as it always was, with its absent names too" {
  var map = SampleMap<Int, Int>.with_names(8, 7, [2, 4, 6, 9])
  for key in [3, 4, 5, 6, 8, 9, 10, 11] { map.put(key, 1) }
  expect map.entries.keys().sorted() == [3, 4, 5, 6, 8, 9, 10] and map.get(2) is :absent
  expect_written_as(map, Sample {
    json: `{"capacity":{"total":8,"names":[2,4,6,9]},"seed":7,"threshold":6718836386390873,`
      + `"entries":[[3,1],[4,1],[5,1],[6,1],[8,1],[9,1],[10,1]]}`,
    hex: "8491a5c1bae9ecabed822d966a970864020406091e59631d00bfde17076e03"
      + "01040105010601080109010a01",
  })
}

test "an empty map with names is written as it always was" {
  end = `"seed":7,"threshold":9007199254740992,"entries":`
  expect_written_as(SampleMap<Int, Int>.with_names(2, 7, [6]), Sample {
    json: `{"capacity":{"total":2,"names":[6]},` + end + `[]}`,
    hex: "8491a5c1bae9ecabed822d966a970261061e000000000000200760",
  })

  expect_written_as(SampleMap<Text, Int>.with_names(3, 7, ["Zoë", "ann"]), Sample {
    json: `{"capacity":{"total":3,"names":["Zoë","ann"]},` + end + `{}}`,
    hex: "8491a5c1bae9ecabed822d966a970362445a6fc3ab43616e6e1e000000000000200760",
  })

  expect_written_as(
    SampleMap<Account, Int>.with_names(2, 7, [Account { region: "eu", number: 1 }]),
    Sample {
      json: `{"capacity":{"total":2,"names":[{"region":"eu","number":1}]},` + end + `[]}`,
      hex: "8491a5c1bae9ecabed822d966a97026182766b67fd014265751e" + "000000000000200760",
    },
  )
}

test "maps inside another value are each written as they would be alone" {
  plain = SampleMap<Int, Int>.new(2, 7)
  named = SampleMap<Int, Int>.with_names(2, 7, [6])
  maps: List<SampleMap<Int, Int>> = [plain, named]
  message = bytes.encode(maps)
  expect codec.hex(message) == "62" + codec.hex(bytes.encode(plain) + bytes.encode(named))
  expect bytes.try_decode<List<SampleMap<Int, Int>>>(message) is some(copies)
    and copies.map(map => map.names.size) == [0, 1]
}
