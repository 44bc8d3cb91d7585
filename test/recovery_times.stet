// Times the ways to bring a peer back into step. The limits are so short that a busy machine could
// pause one try for all of its time, so the best of several counts.

import samebytes { Table, max_parts }

type Units = Table<8, 16>
type Problem = different_bytes | too_slow

fn table_of(first_id: Int, count: Int) -> Units {
  var units = Units.new(150_000)
  for id in first_id..first_id + count { units.put(u64(id).le_bytes(), [1; 16]) }
  units
}

// Each try starts with a full Bo who has none of Ann's units, and has to leave him with hers.
fn time_recovery<E>(ann: Units, recover: fn(edit Units) fails E) -> Duration {
  var bo = table_of(500_000, 150_000)
  start = Clock.monotonic()
  recover(edit bo)
  elapsed = Clock.monotonic() - start
  if bo.bytes() != ann.bytes() { fail Problem.different_bytes }
  elapsed
}

fn take_every_part(edit bo: Units, ann: Units, edit space: [u8]) {
  for is_growing in [false, true] {
    for number in 0..max_parts {
      grows = ann.part_size(number, max_parts) > bo.part_size(number, max_parts)
      if grows == is_growing {
        size = ann.write_part(number, max_parts, edit space)
        bo.load_part(number, max_parts, space[..size])
      }
    }
  }
}

fn time_checksums(ann: Units) -> Duration {
  var checksums = [u64(0); 1024]
  start = Clock.monotonic()
  ann.part_checksums(1024, edit checksums)
  elapsed = Clock.monotonic() - start
  if checksums[99] != 17_992_452_438_440_164_534 { fail Problem.different_bytes }
  elapsed
}

fn expect_under<E>(limit: Duration, name: Str, time_one_try: fn() -> Duration fails E) {
  var best = time_one_try()
  for _ in 1..10 { best = min(best, time_one_try()) }
  Console.print("{name}: {best}")
  if best >= limit { fail Problem.too_slow }
}

fn main() {
  var ann = table_of(0, 100_000), nobody = table_of(0, 0), space = List.filled(4096, u8(0))
  expect_under(20ms, "a whole table", () => time_recovery(ann, (edit bo) => bo.load(ann.bytes())))
  expect_under(20ms, "1,024 checksums", () => time_checksums(ann))
  expect_under(200ms, "65,536 parts", () => {
    time_recovery(ann, (edit bo) => take_every_part(edit bo, ann, edit space))
  })

  // A search that went on until it met another part's key would take the whole capacity here.
  expect_under(200ms, "65,536 empty parts", () => {
    time_recovery(nobody, (edit bo) => take_every_part(edit bo, nobody, edit space))
  })
}
