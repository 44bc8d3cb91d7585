// Ties a part's units to its bytes, and to what lookups give.
part of samebytes

proof fn Table.part_is_sized(self, number: Int, part_count: Int) {
  spec units = @part_units(number, part_count)

  claim parts.have_sizes(units, key_size, value_size) and units.size <= @size
  claim @part_bytes(number, part_count).size == 4 + units.size * (key_size + value_size)
  claim @part_bytes(number, part_count).load_le32(0) == units.size

  @slots.cells_have_their_sizes()
  if is_in_range(number, part_count) { Part.new(number, part_count).has_its_units(@slots.cells()) }
  parts.count_is_encoded<key_size, value_size>(units)
}

internal proof fn Table.part_reads_back(self, number: Int, part_count: Int) {
  spec units = @part_units(number, part_count)
  spec bytes = @part_bytes(number, part_count)
  spec read_back = units_in<key_size, value_size>(@salt, bytes)

  require is_in_range(number, part_count)

  claim has_right_length<key_size, value_size>(bytes) and read_back == units
  claim could_be_part(units, number, part_count)
    and bytes.size <= 4 + @capacity * (key_size + value_size)

  @part_is_sized(number, part_count)
  @part_has_its_units(number, part_count)
  prove read_back.size == units.size
  prove every index in 0..units.size { read_back[index] == units[index] } by {
    parts.unit_is_encoded<key_size, value_size>(units, index)
    prove units[index].tag == published_tag(@salt, units[index].key)
  }
}

proof fn value_is_among(units: [Cell], key: [u8]) {
  decreases units.size
  claim if value_among(units, key) is some(value) {
    any unit in units { unit.key == key and unit.value == value }
  } else {
    every unit in units { unit.key != key }
  }

  if units.size > 0 { value_is_among(units[..units.size - 1], key) }
}

internal proof fn Table.part_lists(self, key: [u8], number: Int, part_count: Int) {
  require is_in_range(number, part_count), @is_in_part(key, number, part_count)
  claim @listed(key) == value_among(@part_units(number, part_count), key)

  Part.new(number, part_count).has_its_units(@slots.cells())
  value_is_among(@part_units(number, part_count), key)
  @finds_listed(key)
}

proof fn Table.part_is_within(
  self,
  other: Table<key_size, value_size>,
  number: Int,
  part_count: Int,
) {
  spec units = @part_units(number, part_count)

  require @salt == other.salt, is_in_range(number, part_count)
  require every key: [u8; key_size] {
    if @is_in_part(key, number, part_count) { @listed(key) == other.listed(key) }
  }

  claim every unit in units { other.part_units(number, part_count).has(unit) }

  part = Part.new(number, part_count)
  part.has_its_units(@slots.cells())
  part.has_its_units(other.slots.cells())
  @part_is_sized(number, part_count)
  prove every unit in units { other.slots.cells().has(unit) } by {
    key: [u8; key_size] = to_array<key_size>(unit.key)
    prove key == unit.key and @is_in_part(key, number, part_count)
    prove @listed(key) == other.listed(key)
    @finds_listed(key)
    other.finds_listed(key)
  }
}
