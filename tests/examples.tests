// Users copy the examples, so those have to be at sizes that the proofs cover.

const readme: [u8] = embed "../README.md"
const demo: [u8] = embed "../demo/main.stet"
const proofs: [u8] = embed "../proved.stet"

// The sizes of the tables in some code, such as "8, 16".
fn sizes_in(source: [u8]) -> List<Text> {
  var found = List<Text>()
  for rest in source.utf8_lossy().split_text("Table<").list()[1..] {
    (sizes, _) = rest.cut('>')
    if sizes != "key_size, value_size" { found.push(sizes) }
  }

  found
}

test "every table in the examples has a proved size" {
  used = sizes_in(readme) + sizes_in(demo)
  expect not used.is_empty()
  expect used.filter(sizes => not sizes_in(proofs).has(sizes)) == []
}
