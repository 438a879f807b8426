// Fits a translation to final text, by attaching some of its suffixes verbatim, which means with no
// spelling change. Three steps share the work.
//
// 1. `Window.write` decides. It first has the translation written in the usual way, which nearly
//    always fits and needs no search. If that would change final text, it has it written again with
//    that text in view, by steps 2 and 3. If that doesn't fit either, the translation loses. So the
//    proof that final text never changes rests on this step alone.
//
// 2. `Pen.verbatim_suffixes` searches, while the pen has yet to write some of the final text. That
//    happens when a longer entry goes back over strokes that are final already. A suffix can't be
//    settled by itself there, since the next may change its last letters: after a final "Manic",
//    `man{^y}{^ic}` fits only by way of "Many". So each spelling is followed while it could fit.
//
// 3. `Pen.would_spoil_final` checks each change, once the pen has all of the final text. It's
//    enough then to leave out a change that would spoil it, so a final "carry" becomes "carryed".
//    Unlike the search, this has no limit and is proved to fit, which is why a stroke that has an
//    entry of its own is never raw.

part of pen

// Only this many are followed at once, so that the time is in proportion to the entry's length.
const most_spellings = 64

// No run of suffixes can change more than the last this many bytes. That rests on two claims of
// `spelling.change_before`: a change erases no more, and never makes the text shorter.
const changeable_bytes = spelling.most_erased

// One way to write the pieces so far.
data Spelling {
  pen: Pen,
  // How much of the final text there is from where the pen's begins. It has matched the rest.
  unmatched: Size,
  // The place in the trail of the last suffix that it attached verbatim.
  last_verbatim: Size? = none,
}

// The suffixes that any of the spellings attached verbatim. Each links to the one before it in its
// own spelling. So a spelling holds just one place, and is cheap to copy however long the entry is.
type Trail { links: List<Link> = [] }

// A suffix's index in the translation, and the place in the trail of the one before it.
data Link { index: Size, previous: Size? }

// Adds a suffix after the one at `previous`, and returns its place.
fn Trail.add(edit self, index: Size, previous: Size?) -> Size {
  @links.push(Link { index, previous })
  @links.size - 1
}

// Returns the indexes of the suffix at `last` and of all those that it links back to. A link only
// leads to an earlier place, so one pass from the end meets them all, and skips other spellings'.
fn Trail.indexes_up_to(self, last: Size?) -> Set<Size> {
  var indexes = Set<Size>(), wanted = last
  for place, link in reverse @links {
    if wanted != place { continue }
    indexes.add(link.index)
    wanted = link.previous
  }

  indexes
}

// Returns true if the pen has all of the final text, and would no longer have it with `respelled`
// in place of its own text from `kept` on.
fn Pen.would_spoil_final(self, kept: Size, respelled: Str, final: [u8]) -> Bool {
  kept < final.size and @has_all_of(final) and not respelled.bytes.starts_with(final[kept..])
}

fn Pen.has_all_of(self, final: [u8]) -> Bool { @ending.text.bytes.starts_with(final) }

// Returns the indexes of the suffixes to attach verbatim, so that the pen comes to have all of the
// final text. Of the spellings that do, it takes the one that makes the earliest changes.
fn Pen.verbatim_suffixes(self, translation: [Piece], final: [u8]) -> Set<Size> {
  if @has_all_of(final) { return Set() }

  // The best comes first.
  var spellings: List<Spelling> = [Spelling { pen: self, unmatched: final.size }]
  var trail = Trail {}
  for index, piece in translation {
    if piece.may_respell() {
      best = spellings.first() else break  // No spelling can fit.
      if best.fits(final) { break }        // Step 3 keeps it so from here on.
      spellings = with_suffix(spellings, piece, index, final, edit trail)
    } else {
      for edit spelled in spellings { spelled.write(piece, final, respells: true) }
    }
  }

  // If none fits, the window will find that out.
  found = spellings.first_where(spelled => spelled.fits(final)) else return Set()
  trail.indexes_up_to(found.last_verbatim)
}

// Writes the suffix both ways after each spelling, and returns those that could still fit.
fn with_suffix(
  spellings: [Spelling],
  suffix: Piece,
  index: Size,
  final: [u8],
  edit trail: Trail,
) -> List<Spelling> {
  var longer = List<Spelling>()
  for earlier in spellings {
    for respells in [true, false] {
      var spelled = copy earlier
      spelled.write(suffix, final, respells)
      if not spelled.settle(final) or longer.any(better => better.is_same_as(spelled)) { continue }
      if not respells {
        spelled.last_verbatim = trail.add(index, earlier.last_verbatim)
      }

      longer.push(spelled)
      if longer.size == most_spellings { return longer }
    }
  }

  longer
}

fn Spelling.write(edit self, piece: Piece, final: [u8], respells: Bool) {
  @pen.write(piece, final.last_items(@unmatched), respells)
}

fn Spelling.fits(self, final: [u8]) -> Bool { @pen.has_all_of(final.last_items(@unmatched)) }

// The same suffix has just been written to both, which settles the rest of what their pens hold.
fn Spelling.is_same_as(self, other: Spelling) -> Bool {
  @pen.ending == other.pen.ending
    and @pen.joins == other.pen.joins
    and @pen.shield == other.pen.shield
}

// Returns false if no later pieces could make the spelling fit. Otherwise it drops the text that's
// too far back for them to read or change, which keeps the pen cheap to copy.
fn Spelling.settle(edit self, final: [u8]) -> Bool {
  (text, wanted) = (@pen.ending.text, final.last_items(@unmatched))
  if not could_match(text.bytes[..start_of_last(text, changeable_bytes)], wanted) { return false }

  kept = at_least_last(text, text.size - start_of_last(text, kept_bytes))
  dropped = text.size - kept.size
  if not wanted.starts_with(text.bytes[..min(dropped, wanted.size)]) { return false }

  at = Size.of(@pen.ending.at + dropped) else return false  // No text is longer.
  @pen.ending = Ending { at, text: kept }
  @unmatched = max(wanted.size - dropped, 0)
  true
}

// Returns where the last `count` bytes begin, not counting spaces, since those may be closed up.
fn start_of_last(text: [u8], count: Size) -> Size {
  claim result <= text.size

  var left = count
  for at, byte in reverse text {
    if left == 0 { return at + 1 }
    if byte != ' ' { left -= 1 }
  }

  0
}

// Returns true if the two agree as far as both go, once some of the text's spaces are taken out.
fn could_match(text: [u8], final: [u8]) -> Bool {
  var at = 0
  for byte in text {
    if at == final.size { break }
    if byte == final[at] { at += 1 } else if byte != ' ' { return false }
  }

  true
}
