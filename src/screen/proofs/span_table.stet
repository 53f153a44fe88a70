// How padding and joining cells leaves their words as they were.
part of span_table

proof fn padding_keeps_words(cell: [u8], width: Int) {
  claim cell.pad_end(width, ' ').word_list() == cell.word_list()
  claim cell.pad_start(width, ' ').word_list() == cell.word_list()
}

proof fn joining_keeps_words(cells: [[u8]]) {
  claim cells.join(gap).word_list() == cells.flat_map(cell => cell.word_list())

  if cells.size > 1 {
    earlier = cells[..cells.size - 1]
    joining_keeps_words(earlier)
  }
}

proof fn cell_is_one_word(cell: [u8], span: Span, number: Int) {
  claim if reading.is_address(cell, number) { cell.word_list() == [cell] }
  claim if reading.is_size(cell, number) { cell.word_list() == [cell] }
  claim if reading.is_range(cell, number, span) { cell.word_list() == [cell] }
  claim if span.backing is :run(_, _, effective) and reading.are_permissions(cell, effective) {
    cell.word_list() == [cell]
  }
}

// The words of a span's cells are the cells themselves, but for a hole's two-word reason.
proof fn words_of_cells(cells: Cells, span: Span) {
  require reading.are_cells_of(
    span, cells.virtual, cells.size, cells.guest, cells.host, cells.permissions,
  )
  claim cells.virtual.word_list() == [cells.virtual]
  claim cells.size.word_list() == [cells.size]
  claim cells.permissions.word_list() == [cells.permissions]
  claim if span.backing is :guest_hole {
    cells.guest.word_list() == ["not", "mapped"]
  } else {
    cells.guest.word_list() == [cells.guest]
  }

  claim if span.backing is :host_hole(_) {
    cells.host.word_list() == ["not", "backed"]
  } else {
    cells.host.word_list() == [cells.host]
  }

  cell_is_one_word(cells.virtual, span, span.first * 4096)
  cell_is_one_word(cells.size, span, (span.end - span.first) * 4096)
  cell_is_one_word(cells.permissions, span, 0)
  if span.backing is :run(frame, _, _) | :host_hole(frame) {
    cell_is_one_word(cells.guest, span, frame)
  }

  if span.backing is :run(_, frame, _) { cell_is_one_word(cells.host, span, frame) }
}
