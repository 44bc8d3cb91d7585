// This file is only here for its proofs, and the package's users can't import it. A generic
// function's claims are checked at the sizes that something calls it with.
import ./samebytes { Capacity, Table }
import ./slots

pub type Change<key_size, value_size> =
  | put([u8; key_size], [u8; value_size])
  | remove([u8; key_size])

// What a table should hold after some changes, worked out with no slots or hashing.
spec fn contents_after<key_size, value_size>(
  capacity: Int,
  changes: [Change<key_size, value_size>],
) -> SpecMap<[u8; key_size], [u8; value_size]> {
  last = changes.last() else return SpecMap()
  before = contents_after(capacity, changes[..changes.size - 1])
  match last {
    :put(key, value) if before.has(key) or before.size() < capacity => before.with_entry(key, value)
    :put(_, _) => before
    :remove(key) => before.without(key)
  }
}

// No unit is lost, doubled or brought back, whatever the history.
fn replay<key_size, value_size>(
  capacity: Capacity,
  seed: u64,
  changes: [Change<key_size, value_size>],
) -> Table<key_size, value_size> {
  spec contents = contents_after(capacity, changes)

  claim result.was_made_with(capacity, seed) and result.size == contents.size()
  claim every key: [u8; key_size] { result.listed(key) == contents.get(key) }

  var units = Table<key_size, value_size>.new(capacity, seed)
  for done, change in changes {
    spec so_far = contents_after(capacity, changes[..done])

    invariant units.was_made_with(capacity, seed) and units.size == so_far.size()
    invariant every key: [u8; key_size] { units.listed(key) == so_far.get(key) }

    match change {
      :put(key, value) => units.put(key, value) catch _ {}
      :remove(key) => _ = units.remove(key)
    }
  }

  units
}

// Two peers have the same bytes exactly when their histories leave them with the same units.
fn peers_agree<key_size, value_size>(
  capacity: Capacity,
  seed: u64,
  ours: [Change<key_size, value_size>],
  theirs: [Change<key_size, value_size>],
) -> Bool {
  claim result == (contents_after(capacity, ours) == contents_after(capacity, theirs))

  (we, they) = (replay(capacity, seed, ours), replay(capacity, seed, theirs))
  proof we.same_contents_same_bytes(they)
  we.bytes() == they.bytes()
}

// Two peers whose histories leave them with the same keys visit those in the same order.
fn peers_share_an_order<key_size, value_size>(
  capacity: Capacity,
  seed: u64,
  ours: [Change<key_size, value_size>],
  theirs: [Change<key_size, value_size>],
) -> (Table<key_size, value_size>, Table<key_size, value_size>) {
  spec same_keys = every key: [u8; key_size] {
    contents_after(capacity, ours).has(key) == contents_after(capacity, theirs).has(key)
  }

  claim if same_keys {
    result.0.visits().map(entry => entry.key) == result.1.visits().map(entry => entry.key)
  } by {
    result.0.same_keys_same_order(result.1)
  }

  (replay(capacity, seed, ours), replay(capacity, seed, theirs))
}

// A table accepts the bytes of any other with its setup, and then nothing can tell the two apart.
fn load_peer<key_size, value_size>(
  edit ours: Table<key_size, value_size>,
  theirs: Table<key_size, value_size>,
) {
  claim if (old ours).has_setup_of(theirs) { succeeds and identical(ours, theirs) }

  ours.load(theirs.bytes())
  proof if ours.has_setup_of(theirs) { ours.bytes_decide_everything(theirs) }
}

// Two peers write the same bytes for a part exactly when they hold the same units in it.
fn parts_agree<key_size, value_size>(
  we: Table<key_size, value_size>,
  they: Table<key_size, value_size>,
  number: Int,
  part_count: Int,
  edit ours: [u8],
  edit theirs: [u8],
) -> Bool {
  claim if succeeds and we.has_setup_of(they) {
    result == every key: [u8; key_size] {
      if we.is_in_part(key, number, part_count) { we.listed(key) == they.listed(key) }
    }
  }

  our_size = we.write_part(number, part_count, edit ours)
  their_size = they.write_part(number, part_count, edit theirs)
  proof if we.has_setup_of(they) { we.same_units_same_part(they, number, part_count) }
  ours[..our_size] == theirs[..their_size]
}

// A peer's part is refused only if it doesn't fit. It's then the same in both tables, and no unit
// outside it is lost, changed or brought back.
fn take_part<key_size, value_size>(
  edit we: Table<key_size, value_size>,
  they: Table<key_size, value_size>,
  number: Int,
  part_count: Int,
  edit space: [u8],
) {
  spec growth =
    they.part_units(number, part_count).size - (old we).part_units(number, part_count).size

  proved require we.has_setup_of(they), 0 <= number < part_count <= 65_536
  proved require space.size >= 4 + they.capacity * (key_size + value_size)
  claim succeeds == (old we.size + growth <= we.capacity)
  claim if succeeds {
    every key: [u8; key_size] {
      we.listed(key)
        == if we.is_in_part(key, number, part_count) {
          they.listed(key)
        } else {
          (old we).listed(key)
        }
    }
  } by {
    if they.is_in_part(key, number, part_count) { they.part_lists(key, number, part_count) }
  }

  proof they.part_reads_back(number, part_count)
  size = they.write_part(number, part_count, edit space)
  we.load_part(number, part_count, space[..size])
}

data Found {}

// The claims on `each` and `edit_each` can't see a caller's closure, but only the helpers that call
// it. So the next three functions pass a closure, and claim what happens to it. Those with a
// `position` watch one of its calls, which may be any of them.

// What a closure was handed.
data Handed<key_size, value_size> {
  key: [u8; key_size] = [0; key_size],
  value: [u8; value_size] = [0; value_size],
}

spec fn holds<key_size, value_size>(
  units: Table<key_size, value_size>,
  key: [u8],
  value: [u8],
) -> Bool {
  units.entries().any(entry => entry.key == key and entry.value == value)
}

// Each call gets the next entry, until there are no more or the closure fails, which fails `each`
// too. Returns how many calls there were, and what the one that failed was handed.
fn stop_each<key_size, value_size>(
  units: Table<key_size, value_size>,
  position: Size,
) -> (Int, Handed<key_size, value_size>?) {
  claim result.0 == min(position + 1, units.size)
  claim (result.1 is not none) == (position < units.size)
  claim if result.1 is some(handed) {
    units.visits().get(position) is some(entry)
      and entry.key == handed.key
      and entry.value == handed.value
  }

  // This also has that lemma proved at every size.
  proof units.visits_each_entry_once()
  var calls = 0, last = Handed<key_size, value_size> {}
  units.each((key, value) => {
    invariant calls <= position

    calls += 1
    last = Handed { key, value }
    if calls > position { fail Found {} }
  }) catch _ {
    return (calls, last)
  }

  // Both grow in step, which leads the prover to the loops' invariant.
  prove calls == slots.call_visit.calls.size
  (calls, none)
}

// `edit_each` makes as many calls as there are entries.
fn count_edits<key_size, value_size>(
  edit units: Table<key_size, value_size>,
  edited: [u8; value_size],
) -> Int {
  claim result == old units.size

  var keys = List<[u8; key_size]>()
  units.edit_each((key, edit value) => {
    keys.push(key)
    value = edited
  })

  // Both grow in step, which leads the prover to the loops' invariant.
  prove keys.size == slots.call_change.calls.size
  keys.size
}

// Each call gets an entry that hasn't been edited yet, so none comes twice, and its key keeps the
// whole edit. Returns what the watched call was handed, if there was such a call.
fn watch_edit<key_size, value_size>(
  edit units: Table<key_size, value_size>,
  edited: [u8; value_size],
  position: Size,
) -> Handed<key_size, value_size>? {
  spec was = old units

  claim if result is some(handed) {
    holds(was, handed.key, handed.value) and holds(units, handed.key, edited)
  }

  var calls = 0, watched = Handed<key_size, value_size> {}
  units.edit_each((key, edit value) => {
    invariant if position < calls { holds(was, watched.key, watched.value) }
    invariant if position < calls { holds(units, watched.key, edited) }

    if calls == position { watched = Handed { key, value } }
    value = edited
    calls += 1
  })

  if position < calls { watched } else { none }
}

// The claims on `remove_where` are about the calls of its helper too. Each of those asks the test
// once, about the same unit, and returns its answer.
fn ask_once<key_size, value_size>(
  key: [u8; key_size],
  value: [u8; value_size],
  answer: Bool,
) -> (List<Handed<key_size, value_size>>, Bool) {
  claim result.0 == [Handed { key, value }] and result.1 == answer

  var asked = List<Handed<key_size, value_size>>()
  returned = samebytes.call_test<key_size, value_size>(key, value, (its_key, its_value) => {
    asked.push(Handed { key: its_key, value: its_value })
    answer
  })

  (asked, returned)
}

// A game that asks for room gets just that much, if it has that many units.
fn make_room<key_size, value_size>(edit units: Table<key_size, value_size>, recruits: Size) {
  claim units.size == max(old units.size - recruits, 0)

  // This also has that lemma proved at every size.
  proof units.asks_about_each_entry_once()
  _ = units.remove_where((_, _) => true, limit: recruits)

  // Every answer was a yes, so each question removed a unit.
  prove samebytes.call_test never returned false
  prove samebytes.call_test.calls.count(call => call.result == true)
    == samebytes.call_test.calls.size
}

// Leaving the limit out spares no unit a question, even in the largest table.
fn ask_all<key_size, value_size>(
  edit units: Table<key_size, value_size>,
  take answers: List<Bool>,
) {
  claim samebytes.call_test.calls.size >= old units.size

  _ = units.remove_where((_, _) => answers.pop() == true)
}

// Whatever the test says, no unit is brought back or given another's value.
fn remove_any<key_size, value_size>(
  edit units: Table<key_size, value_size>,
  take answers: List<Bool>,
  limit: Int,
) {
  claim every key: [u8; key_size] {
    units.listed(key) is none or units.listed(key) == (old units).listed(key)
  }

  _ = units.remove_where((_, _) => answers.pop() == true, limit)
}

// `each`, `edit_each` and `remove_where` don't make these claims themselves, since their callers'
// closures would then have to keep them too.
fn use_every_call<key_size, value_size>(
  edit units: Table<key_size, value_size>,
  key: [u8; key_size],
  value: [u8; value_size],
  limit: Int,
) {
  claim never allocates
  claim never panics
  claim terminates

  units.put(key, value)
  units.edit_each((_, edit each_value) => each_value = value)
  units.each((each_key, _) => _ = units.get(each_key))
  units.each((each_key, _) => if each_key == key { fail Found {} }) catch _ {}
  _ = (units.has(key), units.checksum(), units.bytes().size)
  _ = units.remove(key)
  _ = units.remove_where((_, each_value) => each_value == value, limit)
}

fn check_at_sizes<key_size, value_size>(
  edit units: Table<key_size, value_size>,
  key: [u8; key_size],
  value: [u8; value_size],
) {
  var sums = [u64(0); 1], ours = [u8(0); 4], theirs = [u8(0); 4]
  use_every_call(edit units, key, value, limit: 1)
  units.part_checksums(1, edit sums)
  _ = (units.part_size(0, 1), parts_agree(units, units, 0, 1, edit ours, edit theirs))
  var peer = copy units, space = List.filled(4 + units.capacity * (key_size + value_size), u8(0))
  take_part(edit peer, units, 0, 1, edit space)
  load_peer(edit units, Table<key_size, value_size>.new(100))
  _ = peers_agree<key_size, value_size>(100, 0, [], [])
  _ = peers_share_an_order<key_size, value_size>(100, 0, [], [])
  _ = (stop_each(units, 0), count_edits(edit units, value), watch_edit(edit units, value, 0))
  _ = ask_once(key, value, true)
  make_room(edit units, 1)
  ask_all(edit units, [])
  remove_any(edit units, [], limit: 1)
}

pub fn check_a_set(edit units: Table<4, 0>, key: [u8; 4]) { check_at_sizes(edit units, key, []) }

pub fn check_whole_words(edit units: Table<8, 16>, key: [u8; 8], value: [u8; 16]) {
  check_at_sizes(edit units, key, value)
}

pub fn check_odd_sizes(edit units: Table<19, 5>, key: [u8; 19], value: [u8; 5]) {
  check_at_sizes(edit units, key, value)
}

pub fn check_long_keys(edit units: Table<35, 2>, key: [u8; 35], value: [u8; 2]) {
  check_at_sizes(edit units, key, value)
}

pub fn check_empty_keys(edit units: Table<0, 3>, value: [u8; 3]) {
  check_at_sizes(edit units, [], value)
}

pub fn check_large_entries(edit units: Table<100, 1000>, key: [u8; 100], value: [u8; 1000]) {
  check_at_sizes(edit units, key, value)
}
