// Random numbers for a transaction, which can't draw its own and may not know how many it will
// need. So its mutation draws one Seed, and it makes one Lots from that, and passes that to each of
// its draws in turn. A second Lots from the same Seed would give the same numbers, so that a
// glass's code could hint at the flights.
import sha256

pub data Seed { bytes: List<u8> }

pub fn new_seed() -> Seed { Seed { bytes: Random.bytes(32) } }

// What's drawn is a secret, so these are hashes, and not `random`'s numbers, which can be
// predicted. `input` is the seed, and then eight bytes that differ for each hash.
pub type Lots { input: List<u8>, used: Int = 0, hash: [u8; 32] = [0; 32] }

pub fn Lots.new(seed: Seed) -> Lots { Lots { input: seed.bytes + [0; 8] } }

const word_count = 1 << 32

fn Lots.next_word(edit self) -> Int {
  at = @used % 8 * 4
  if at == 0 {
    @input.truncate(@input.size - 8)
    @input.put_le64(u64(@used))
    @hash = sha256.sha256(@input)
  }

  @used += 1
  Int(@hash.le32(at) else panic("a hash has eight of these"))
}

// Each number is equally likely, since the last few words, which would favor the lowest, are
// skipped.
pub fn Lots.below(edit self, bound: Int) -> Int {
  require 0 < bound <= word_count

  loop {
    word = @next_word()
    number = word % bound
    if word - number + bound <= word_count { return number }
  }
}

pub fn Lots.shuffle<T>(edit self, edit items: List<T>) {
  claim is_permutation(items, old items)

  for i in 1..items.size { items.swap(i, @below(i + 1)) }
}
