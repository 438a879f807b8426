// The text so far, and how much of it is final. Every change to the text goes through here.

import ./limits { Place, longest_text }

// A change to the end of the display.
pub data Edit {
  // How many bytes of UTF-8 to erase from the end. It's always a whole number of characters.
  erase: Size,
  // What to add after that.
  insert: Text,
}

// Says that the edit turns `before` into `after`, and leaves the first `kept` bytes alone.
pub spec fn Edit.turns(self, before: [u8], after: [u8], kept: Int) -> Bool {
  start = before.size - @erase
  0 <= kept <= start and before.is_boundary(start) and after == before[..start] + @insert.bytes
}

// Says that the edit doesn't erase a character of `before` only to insert it again.
pub spec fn Edit.is_smallest(self, before: [u8]) -> Bool {
  erased = before.last_items(@erase)
  every size in 1..=min(erased.size, @insert.size) {
    if @insert.is_boundary(size) { erased[..size] != @insert.bytes[..size] }
  }
}

// Another version of the transcript, which has the same first `at` bytes, and then `text`.
pub data Ending { at: Size = 0, text: Text = "" }

// The size of that whole version.
pub fn Ending.end(self) -> Place { @at + @text.size }

pub spec fn Ending.applied_to(self, text: [u8]) -> [u8] {
  text[..min(@at, text.size)] + @text.bytes
}

// How to get an earlier version of the transcript back from the one that followed it.
pub data WayBack { ending: Ending, whole_text: ProofOnly<Text> }

pub spec fn WayBack.leads_from(self, later: [u8]) -> Bool {
  later.is_boundary(@ending.at)
    and @ending.applied_to(later) == @whole_text.bytes
    and @whole_text.size <= longest_text
}

// Given an ending for the earlier version, returns one that makes the same of the later version.
pub fn WayBack.then(self, take next: Ending, later: ProofOnly<List<u8>>) -> Ending {
  proved require @leads_from(later), @whole_text.is_boundary(next.at)
  claim later.is_boundary(result.at)
    and result.applied_to(later) == (old next).applied_to(@whole_text)

  if next.at <= @ending.at { return next }
  Ending { at: @ending.at, text: @ending.text[..next.at - @ending.at] + next.text }
}

pub type BadPosition = outside_text | inside_character

pub type Transcript { pub readonly text: Text = "", pub readonly final_size: Size = 0 }
  claim @text.is_boundary(@final_size)

pub fn Transcript.new() -> Transcript { Transcript {} }

// Returns the way back to the present text, once it has been given this ending. That holds only
// what the ending really changes, which is usually nothing.
pub fn Transcript.way_back_from(self, ending: Ending) -> WayBack {
  require @text.is_boundary(ending.at)
  claim result.whole_text == @text and result.leads_from(ending.applied_to(@text))

  at = ending.at + ending.text.common_prefix(@text[ending.at..]).size
  WayBack { ending: Ending { at, text: @text[at..] }, whole_text: proof_only(@text) }
}

// Returns the final text from `at` on, which is empty if it ends sooner.
pub fn Transcript.final_from(self, at: Size) -> [u8] {
  @text.bytes[min(at, @final_size)..@final_size]
}

// Returns the part of the ending that comes after the final text, or none if it would change that.
fn Transcript.open_part(self, ending: Ending) -> Str? {
  from ending
  require @text.is_boundary(ending.at)

  if ending.at >= @final_size { return ending.text }
  ending.text.strip_prefix(@text[ending.at..@final_size])
}

// Says that this version of the text has all that's final.
pub spec fn Transcript.keeps_final_text(self, version: [u8]) -> Bool {
  @text.bytes[..@final_size].is_prefix_of(version)
}

// Returns true if the text can be given this ending with no change to what's final.
pub fn Transcript.allows(self, ending: Ending) -> Bool {
  require @text.is_boundary(ending.at)
  claim result == @keeps_final_text(ending.applied_to(@text))

  @open_part(ending) is not none
}

// Gives the text this ending, and returns the smallest edit that does the same to the display.
pub fn Transcript.revise(edit self, ending: Ending) -> Edit {
  require @text.is_boundary(ending.at), @allows(ending)
  claim @text.bytes == ending.applied_to(old @text)
  claim result.turns(old @text, @text, kept: @final_size)
  claim result.is_smallest(old @text)
  claim @final_size == old @final_size

  wanted = @open_part(ending) else never
  start = max(ending.at, @final_size)
  unchanged = wanted.common_prefix(@text[start..]).size
  change = Edit { erase: @text.size - start - unchanged, insert: wanted[unchanged..] }
  @text.truncate(start + unchanged)
  @text.add(change.insert)
  change
}

// Makes the first `size` bytes final. What's final already stays so.
pub fn Transcript.declare_final(edit self, size: Int) fails BadPosition {
  if not 0 <= size <= @text.size { fail :outside_text }
  if not @text.is_boundary(size) { fail :inside_character }
  @final_size = max(@final_size, size)
}
