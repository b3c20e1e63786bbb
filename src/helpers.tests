import ./field_masks { Field, Mask, Pool }
import ./value_table { Table }

// Returns a mask's fields in order, whether it lists them or has a row.
pub fn fields_of(pool: Pool, mask: Mask) -> List<Field> {
  var fields = List<Field>()
  row = pool.row_of(mask) else {
    pool.list(mask, edit fields)
    return fields.sorted()
  }

  pool.each_block((start, columns) => {
    for column in columns {
      field_masks.each_row(column.rows, at => {
        if start + at == row { fields.push(column.field) }
      })
    }
  })

  fields
}

// Returns each value with its fields, in order.
pub fn contents(values: Table) -> List<(Text, List<Field>)> {
  var found = List<(Text, List<Field>)>(), value = List<u8>()
  for number in 0..values.region_count() {
    region = values.region(number)
    region.each_value((at, mask) => {
      region.read_value(at, edit value)
      found.push((value.utf8_lossy(), fields_of(region.pool, mask)))
    })
  }

  found.sorted()
}
