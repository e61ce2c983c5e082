// These few values make many fingerprints share a slot or an opening.
type Few = Int where 0 <= it < 4

fn print_of(parts: (Few, Few, Few)) -> Fingerprint {
  Fingerprint { remainders: [u64(parts.0), u64(parts.1) << 3], size: 1, opening: u32(parts.2) }
}

test "ids match a plain search, however the tables collide" (batches: List<List<(Few, Few, Few)>>) {
  var index = ChunkIndex.new(), seen = List<Fingerprint>()
  for batch in batches {
    prints = batch.map(parts => print_of(parts))
    for at, identity in index.identify(prints) {
      expect identity.is_new == not seen.has(prints[at])
      seen.push_unique(prints[at])
      expect seen[identity.id] == prints[at]
    }

    for opening in 0..5 {
      guesses = index.guesses(u32(opening))
      expect guesses.all(guess => seen[guess.id] == guess.print)
      expect (guesses.first()?.print.opening == u32(opening))
        == seen.any(print => print.opening == opening)
    }
  }
}

test "digests may come in any order" {
  var index = ChunkIndex.new()
  _ = index.identify([print_of((0, 0, 0)), print_of((1, 0, 0))])
  index.add_digests([Hashed { tag: 1, digest: [7; 32] }])
  index.add_digests([Hashed { tag: 0, digest: [9; 32] }])
  digests = index.finish()
  expect digests.size == 2 and digests.at(0) == [9; 32] and digests.at(1) == [7; 32]
}
