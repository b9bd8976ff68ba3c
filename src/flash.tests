import ./samples { sample }

type Field = version | digest | piece_count | start | index | waterings | is_early

test "a page is dropped if any field of its piece is spoiled, and the others stay" {
  var bank = Bank {}
  bank.write_all(sample(1, 3))
  edit page = bank.pages[1]
  edit piece = page.piece
  match each(Field.all) {
    :version => piece.label.version += 1
    :digest => piece.label.digest ^= 1
    :piece_count => piece.label.piece_count += 1
    :start => piece.label.start += 1m
    :index => piece.index += 1
    :waterings => piece.waterings[7].valve += 1
    :is_early => page.is_early = true
  }

  bank.drop_spoiled_pages()
  expect bank.pages.keys() == [0, 2]
}

test "a piece displaces the schedule on its page, a last piece all, and neither its own" {
  (next, other) = (sample(2, 3), sample(1, 4))
  var bank = Bank {}
  for piece in [next.pieces[0], other.pieces[1], other.pieces[3]] { bank.write(piece) }
  expect next.pieces.map(piece => bank.displaced_by(piece)) == [[], [other.label], []]

  bank.write(next.pieces[1])
  expect bank.displaced_by(next.pieces[2]) == [other.label]
}
