// What the tests of several modules share.
import io
import ./batches
import ./field_masks { Field, Mask, Pool }
import ./groupings { TableOptions }
import ./passes { Settings }
import ./piles { Pile }
import ./regions { Address, Region }
import ./value_table { ValueTable }
import ./value_keys
import ./values { all_matter }

// A small pile meets none of these limits.
pub const roomy = Settings { zeros: all_matter, max_bytes: 1 << 20 }

// Saves the texts as the files ./f0, ./f1 and so on.
pub fn save_pile(texts: [Text], has_headers: Bool = true, tables: List<Text> = []) -> Pile {
  var paths = List<Path>()
  for at, text in texts {
    paths.push("./f{at}")
    io.save(paths[at], text)
  }

  Pile.gather(paths, has_headers, table_options: TableOptions { tables })
}

// Returns a mask's fields in order, whether it lists them or has a row.
pub fn fields_of(pool: Pool, mask: Mask) -> List<Field> {
  var fields = List<Field>()
  row = pool.row_of(mask) else {
    pool.list(mask, edit fields)
    return fields.sorted()
  }

  pool.each_block((start, by_field) => {
    for own in by_field {
      field_masks.each_row(own.rows, at => {
        if start + at == row { fields.push(own.field) }
      })
    }
  })

  fields
}

fn value_at(region: Region, address: Address) -> Text {
  var value = List<u8>()
  region.read_value(address, edit value)
  value.utf8_lossy()
}

pub fn region_contents(region: Region) -> List<(Text, List<Field>)> {
  var found = List<(Text, List<Field>)>()
  region.each_value(
    edit found,
    (edit all, address, field) => all.push((value_at(region, address), [field])),
    (edit all, address, mask) => {
      all.push((value_at(region, address), fields_of(region.pools[address.pool], mask)))
    },
  )

  found
}

// Returns each value with its fields, in order.
pub fn contents(found: ValueTable) -> List<(Text, List<Field>)> {
  by_region = List.filled_by(batches.region_count, number => region_contents(found.region(number)))
  by_region.flatten().sorted()
}

// Returns a short value's key.
pub fn key_of(value: [u8]) -> List<u64> {
  padded = concat([value, "9".repeat(value_keys.padded_bytes)])
  if value_keys.numeral_key(padded, value.size) is some(head) { return [head] }
  match value.size {
    0..=5 => value_keys.text_key<1>(padded, value.size).list()
    6..=12 => value_keys.text_key<2>(padded, value.size).list()
    13..=19 => value_keys.text_key<3>(padded, value.size).list()
    else => value_keys.text_key<4>(padded, value.size).list()
  }
}

pub fn hash_of(value: [u8]) -> u64 {
  if value.size > value_keys.max_inline_bytes { return value_keys.hash_long(value) }
  value_keys.hash_short(key_of(value))
}

// Reads a whole number of up to 30 digits, not counting leading zeros, a digit at a time.
pub fn plain_number(value: [u8]) -> i128? {
  var number: i128 = 0, digits = 0
  for byte in value {
    number = 10 * number + i128(try byte.to_digit(10))
    if number > 0 { digits += 1 }
    if digits > 30 { return none }
  }

  if value.is_empty() { none } else { number }
}
