// Lemmas about one node's row.

part of row

pub proof fn alike_rows_agree(row: Row, other: Row) {
  require other.is_valid(), row.is_like(other)
  claim row.is_valid()
    and every neighbor: u32 { row.position_of(neighbor) == other.position_of(neighbor) }
}
