import xxh
import ./layout { Hash }

// A record's name. The hash is worked out once, by the client, and travels with it.
pub type Key { pub readonly name: Text, pub readonly hash: Hash }

// A number is its own hash, as in the textbooks, so that a reader can tell where it will go.
pub fn Key.new(name: Str) -> Key {
  hash = if name.to_u64() is some(number) { u32.wrap(number) } else { xxh.xxh32(name) }
  Key { name, hash }
}

test "a number keeps its low 32 bits, and any other name is hashed" {
  expect Key("13").hash == 13
  expect Key("4294967301").hash == 5
  expect Key("abc").hash == 0x32d1_53ff
}
