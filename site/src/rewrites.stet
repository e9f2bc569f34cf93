// prose_diff guesses which paragraph became which from the words that they share. That finds
// splits, joins and moves, but takes a thorough rewrite for two paragraphs. This puts that right.
import extra/prose_diff { Paragraph, Piece, Row }

// A paragraph's positions in the old version and the new.
pub data Pair { from: Size, to: Size }

data Versions { was: [Paragraph], now: [Paragraph] }

// Like prose_diff.compare, given the paragraphs that are known to have stayed in their places.
pub fn compare(was: [Paragraph], now: [Paragraph], in_place: [Pair]) -> List<Row> {
  (versions, guess) = (Versions { was, now }, prose_diff.compare(was, now))
  rewrites = in_place.filter(pair => versions.is_missed(pair, guess))
  guess.flat_map(row => versions.put_right(row, rewrites))
}

// Whether the pair was rewritten, and the guess neither says so nor has a better account of it,
// such as a split, or the very same words in another place.
fn Versions.is_missed(self, pair: Pair, guess: [Row]) -> Bool {
  if @is_same(pair) { return false }
  rows = guess.filter(row => row.old_index == pair.from or row.new_index == pair.to)
  is_joined_to_previous = not rows.any(row => row.old_index == pair.from)
  not is_joined_to_previous and not rows.any(row => {
    found = pair_of(row) else return false
    (found == pair and row.change == :edited)
      or @is_same(found)
      or guess.any(other => other.old_index == found.from and is_split_or_join(other))
  })
}

fn Versions.is_same(self, pair: Pair) -> Bool { @was[pair.from].spans == @now[pair.to].spans }

fn pair_of(row: Row) -> Pair? { Pair { from: try row.old_index, to: try row.new_index } }

fn is_split_or_join(row: Row) -> Bool {
  row.pieces.any(piece => piece.change is :break_added | :break_removed)
}

// Returns the rows that take the place of one that was guessed.
fn Versions.put_right(self, row: Row, rewrites: [Pair]) -> List<Row> {
  is_old_rewritten = rewrites.any(it => it.from == row.old_index)
  rewrite = rewrites.first_where(it => it.to == row.new_index)
  if not is_old_rewritten and rewrite is none { return @moved_past(row, rewrites) }

  // A rewritten paragraph may have been paired with another, which is now left by itself.
  var rows = List<Row>()
  if row.old_index is some(from) and not is_old_rewritten and row.change != :moved_here {
    rows.push(@removed(from))
  }

  if row.new_index is some(to) and row.change != :moved_away {
    rows.push(if rewrite is some(pair) { @rewritten(pair) } else { @added(to) })
  }

  rows
}

// A paragraph that seemed to stay has moved if it has changed sides with one that was rewritten.
fn Versions.moved_past(self, row: Row, rewrites: [Pair]) -> List<Row> {
  pair = pair_of(row) else return [row]
  has_crossed = rewrites.any(it => (it.from < pair.from) != (it.to < pair.to))
  if not has_crossed or row.change is :moved_away | :moved_here { return [row] }
  [
    Row { ..@removed(pair.from), change: :moved_away, new_index: pair.to },
    Row { ..row, change: :moved_here },
  ]
}

// It's marked word by word if enough words have stayed, and otherwise as a whole.
fn Versions.rewritten(self, pair: Pair) -> Row {
  pieces = match prose_diff.compare([@was[pair.from]], [@now[pair.to]]) {
    [row] => row.pieces
    else =>
      @removed(pair.from).pieces + [Piece { change: :same, text: " " }] + @added(pair.to).pieces
  }

  old_label = if @was[pair.from].label != @now[pair.to].label {
    @was[pair.from].label
  } else {
    none
  }

  Row { ..@added(pair.to), change: :edited, old_label, pieces, old_index: pair.from }
}

fn Versions.removed(self, from: Size) -> Row {
  Paragraph { kind, spans, label } = @was[from]
  pieces = spans.map(span => Piece { change: :removed, text: span.text })
  Row { change: :removed, kind, label: label else "", pieces, old_index: from }
}

fn Versions.added(self, to: Size) -> Row {
  Paragraph { kind, spans, label } = @now[to]
  pieces = spans.map(span => Piece { change: :added, text: span.text })
  Row { change: :added, kind, label: label else "", pieces, new_index: to }
}
