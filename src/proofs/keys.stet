// Why comparing the pieces of two keys finds the first rule that tells them apart.
part of keys

// `pieces` has all the bits of the slots from `first_rule` on and no others, from the last rule's
// up.
spec fn are_pieces_of(pieces: [FieldPiece], slots: [Slot], first_rule: Int) -> Bool {
  first_rule >= 0
    and (every piece in pieces {
      first_rule <= piece.rule < slots.size and piece.bits == slots[piece.rule].bits_in(piece.word)
    })
    and (every j in 0..pieces.size {
      every i in 0..j { pieces[i].rule >= pieces[j].rule }
    })
    and every rule in first_rule..slots.size {
      has_piece(pieces, rule, slots[rule], slots[rule].low_bit / 64)
        and has_piece(pieces, rule, slots[rule], slots[rule].low_bit / 64 + 1)
    }
}

spec fn has_piece(pieces: [FieldPiece], rule: Int, slot: Slot, word: Size) -> Bool {
  slot.bits_in(word) == 0 or any piece in pieces { piece.rule == rule and piece.word == word }
}

spec fn FieldPiece.differs(self, rows: Rows, row: Int) -> Bool {
  (rows.word_at(@word, max(row - 1, 0)) ^ rows.word_at(@word, row)) & @bits != 0
}

// The rule of the last of the first `count` pieces in which a row differs from the one before.
spec fn Keys.last_to_differ(self, count: Int, rows: Rows, row: Int) -> Int {
  decreases count
  claim (result == @slots.size
      and every i in 0..min(count, @pieces.size) { not @pieces[i].differs(rows, row) })
    or any last in 0..min(count, @pieces.size) {
      result == @pieces[last].rule
        and @pieces[last].differs(rows, row)
        and every i in last + 1..min(count, @pieces.size) { not @pieces[i].differs(rows, row) }
    }

  if count <= 0 { return @slots.size }
  if @pieces.get(count - 1) is some(piece) and piece.differs(rows, row) { return piece.rule }
  @last_to_differ(count - 1, rows, row)
}

proof fn pieces_tell_rows_apart(keys: Keys, rows: Rows, row: Int, rule: Int) {
  require 0 <= rule < keys.slots.size
  claim (rows.number(keys.slots[rule], max(row - 1, 0)) != rows.number(keys.slots[rule], row))
    == any piece in keys.pieces { piece.rule == rule and piece.differs(rows, row) }

  records.bits_tell_rows_apart(rows, keys.slots[rule], max(row - 1, 0), row)
}

proof fn last_piece_decides(keys: Keys, rows: Rows, row: Int) {
  spec decider = keys.last_to_differ(keys.pieces.size, rows, row)
  claim is_decider(decider, keys.codes_at(rows, max(row - 1, 0)), keys.codes_at(rows, row))

  prove every rule in 0..decider {
    rows.number(keys.slots[rule], max(row - 1, 0)) == rows.number(keys.slots[rule], row)
  } by {
    pieces_tell_rows_apart(keys, rows, row, rule)
  }
}
