// Where each unit is in a part's bytes, and why some units have only one order.
part of parts

pub spec fn have_sizes(units: [Cell], key_size: Int, value_size: Int) -> Bool {
  every unit in units { unit.key.size == key_size and unit.value.size == value_size }
}

proof fn joined_size<key_size, value_size>(units: [Cell]) {
  require have_sizes(units, key_size, value_size)
  decreases units.size
  claim joined(units).size == units.size * (key_size + value_size)

  if units.size > 0 { joined_size<key_size, value_size>(units[..units.size - 1]) }
}

pub proof fn count_is_encoded<key_size, value_size>(units: [Cell]) {
  require have_sizes(units, key_size, value_size), units.size < 1 << 32
  claim encoded(units).size == count_size + units.size * (key_size + value_size)
  claim encoded(units).load_le32(0) == units.size

  joined_size<key_size, value_size>(units)
}

pub proof fn unit_is_encoded<key_size, value_size>(units: [Cell], index: Int) {
  spec start = count_size + index * (key_size + value_size)

  require have_sizes(units, key_size, value_size), 0 <= index < units.size

  claim start + key_size + value_size <= encoded(units).size
  claim encoded(units)[start..start + key_size] == units[index].key
  claim encoded(units)[start + key_size..start + key_size + value_size] == units[index].value

  joined_size<key_size, value_size>(units[..index])
  prove units == units[..index] + [units[index]] + units[index + 1..]
  prove joined(units)
    == joined(units[..index]) + units[index].key + units[index].value + joined(units[index + 1..])
}

pub proof fn one_ranking(ours: [Cell], theirs: [Cell]) {
  require is_ranked(ours), is_ranked(theirs)
  require every unit in ours { theirs.has(unit) }, every unit in theirs { ours.has(unit) }
  claim ours == theirs

  same_members_sorted(ours, theirs, (one, other) => one.beats(other))
}
