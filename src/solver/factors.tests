import random

const size = 7

// The identity's columns, and then as many sparse ones, which often depend on each other.
fn random_columns(seed: Int) -> List<List<Entry>> {
  var rng = random.new(seed), columns = List<List<Entry>>()
  for at in 0..size { columns.push([Entry { at, value: 1.0 }]) }
  for _ in 0..size {
    var column = List<Entry>()
    for at in 0..size {
      if rng.chance(0.4) { column.push(Entry { at, value: F64(rng.between(-3, 3)) }) }
    }

    columns.push(column)
  }

  columns
}

fn dense(column: [Entry]) -> List<F64> {
  List.filled_by(size, at => column.first_where(entry => entry.at == at)?.value else 0.0)
}

fn expect_inverse(factors: Factors, columns: [List<Entry>], basis: [Size]) {
  for position, id in basis {
    var solved = dense(columns[id])
    factors.solve(edit solved)
    for row in 0..size {
      var inverse_row = dense(columns[row])
      factors.solve_transposed(edit inverse_row)
      product = columns[id].sum(entry => entry.value * inverse_row[entry.at])
      expected = if row == position { 1.0 } else { 0.0 }
      expect (solved[row] - expected).abs() < 1e-9 and (product - expected).abs() < 1e-9
    }
  }
}

test "the factors are the inverse, before and after columns are replaced" (seed: u32) {
  columns = random_columns(seed)
  var basis = List.filled_by(size, at => Size(if at < Int(seed) % 3 { at } else { size + at }))
  var factors = factorize(columns, edit basis)
  expect_inverse(factors, columns, basis)

  for id, column in columns {
    var solved = dense(column)
    factors.solve(edit solved)
    row = solved.find_where(value => value.abs() > 0.5) else continue
    factors.replace_column(row, solved)
    basis[row] = id
  }

  expect_inverse(factors, columns, basis)
}

test "only a column that depends on the others is dropped" {
  identity = List.filled_by(2, at => List.filled(1, Entry { at, value: 1.0 }))
  others = [1.0, 2.0, 1.0].map(top => {
    List.filled_by(2, at => Entry { at, value: if at == 0 { top } else { 3.0 } })
  })

  var independent: List<Size> = [2, 3], dependent: List<Size> = [2, 4]
  _ = factorize(identity + others, edit independent)
  _ = factorize(identity + others, edit dependent)
  expect independent.sorted() == [2, 3] and dependent == [2, 1]
}
