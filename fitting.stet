// Finds which of an entry's suffixes have to be attached as they stand, for it to fit final text.
//
// A suffix can't be settled by itself, since the next one may change its last letters. So this
// follows each spelling of the entry for as long as it could still fit. It only proposes, and the
// window checks what's then written.

part of pen

// Only this many are followed at once, so that the time is in proportion to the entry's length.
const most_spellings = 64

// No run of suffixes can change more than the last this many bytes. That rests on two claims of
// `spelling.change_before`: a change erases no more, and never makes the text shorter.
const changeable_bytes = spelling.most_erased

// One way to write the pieces so far.
data Spelling {
  pen: Pen,
  // How much of the final text there is from where the pen's begins. It has matched the rest.
  unmatched: Size,
  // The last suffix that it attached as it stands, in a list that all of the spellings share.
  last_plain: Size? = none,
}

// A suffix's index in the translation, and the place in the list of the plain one before it.
data PlainSuffix { index: Size, previous: Size? }

// Returns the indexes of the suffixes to attach as they stand. Of the spellings that fit, it takes
// the one that makes the earliest changes. Once the pen has all of the final text, `add_suffix`
// keeps it, so there's nothing more to find.
fn Pen.plain_suffixes(self, translation: [Piece], final: [u8]) -> Set<Size> {
  if @ending.text.bytes.starts_with(final) { return Set() }

  // The best comes first.
  var spellings: List<Spelling> = [Spelling { pen: self, unmatched: final.size }]
  var plain = List<PlainSuffix>()
  for index, piece in translation {
    if not piece.may_respell() {
      for edit spelled in spellings { spelled.write(piece, final, respells: true) }
    } else if spellings.first()?.fits(final) == false {
      spellings = with_suffix(spellings, piece, index, final, edit plain)
    } else {
      break
    }
  }

  var indexes = Set<Size>()
  var next = spellings.first_where(spelled => spelled.fits(final))?.last_plain
  for place, suffix in reverse plain {
    if next != place { continue }
    indexes.add(suffix.index)
    next = suffix.previous
  }

  indexes
}

// Writes the suffix both ways after each spelling, and returns those that could still fit.
fn with_suffix(
  spellings: [Spelling],
  suffix: Piece,
  index: Size,
  final: [u8],
  edit plain: List<PlainSuffix>,
) -> List<Spelling> {
  var longer = List<Spelling>()
  for earlier in spellings {
    for respells in [true, false] {
      var spelled = copy earlier
      spelled.write(suffix, final, respells)
      if not spelled.settle(final) or longer.any(better => better.is_same_as(spelled)) { continue }
      if not respells {
        spelled.last_plain = plain.size
        plain.push(PlainSuffix { index, previous: earlier.last_plain })
      }

      longer.push(spelled)
      if longer.size == most_spellings { return longer }
    }
  }

  longer
}

fn Spelling.write(edit self, piece: Piece, final: [u8], respells: Bool) {
  @pen.write(piece, final.last_items(@unmatched), respells)
}

fn Spelling.fits(self, final: [u8]) -> Bool {
  @pen.ending.text.bytes.starts_with(final.last_items(@unmatched))
}

// The same suffix has just been written to both, which settles the rest of what their pens hold.
fn Spelling.is_same_as(self, other: Spelling) -> Bool {
  @pen.ending == other.pen.ending
    and @pen.joins == other.pen.joins
    and @pen.shield == other.pen.shield
}

// Returns false if no later pieces could make the spelling fit. Otherwise it drops the text that's
// too far back for them to read or change, which keeps the pen cheap to copy.
fn Spelling.settle(edit self, final: [u8]) -> Bool {
  (text, wanted) = (@pen.ending.text, final.last_items(@unmatched))
  if not could_match(text.bytes[..start_of_last(text, changeable_bytes)], wanted) { return false }

  kept = at_least_last(text, text.size - start_of_last(text, kept_bytes))
  dropped = text.size - kept.size
  if not wanted.starts_with(text.bytes[..min(dropped, wanted.size)]) { return false }

  at = Size.of(@pen.ending.at + dropped) else return false  // No text is longer.
  @pen.ending = Ending { at, text: kept }
  @unmatched = max(wanted.size - dropped, 0)
  true
}

// Returns where the last `count` bytes begin, not counting spaces, since those may be closed up.
fn start_of_last(text: [u8], count: Size) -> Size {
  claim result <= text.size

  var left = count
  for at, byte in reverse text {
    if left == 0 { return at + 1 }
    if byte != ' ' { left -= 1 }
  }

  0
}

// Returns true if the two agree as far as both go, once some of the text's spaces are taken out.
fn could_match(text: [u8], final: [u8]) -> Bool {
  var at = 0
  for byte in text {
    if at == final.size { break }
    if byte == final[at] { at += 1 } else if byte != ' ' { return false }
  }

  true
}
