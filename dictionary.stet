// The reporter's dictionary.

import json
import ./notation { BadEntry, Piece, parse_outline, parse_translation }
import ./stroke { Stroke }

// Translations by their outlines. An outline is a run of one or more strokes.
pub type Dictionary {
  entries: Map<List<Stroke>, List<Piece>> = Map(),
  // How many strokes the longest outline has.
  pub readonly longest: Size = 0,
}
  claim every outline, _ in @entries { outline.size <= @longest }

// An entry of a file that couldn't be added.
pub data RefusedEntry { outline: Text, problem: BadEntry }

pub type BadFile =
  // It isn't a JSON object of strings. The text says where and why.
  | malformed(Text)
  // This is the first entry that was refused.
  | refused(RefusedEntry)

data Entry { outline: List<Stroke>, translation: List<Piece> }

// Makes an empty dictionary.
export fn Dictionary.new() -> Dictionary {
  claim every outline: List<Stroke> { result.get(outline) is none }

  Dictionary {}
}

// Returns the number of entries.
export fn Dictionary.entry_count(self) -> Size { @entries.size }

// Adds an entry, such as "KAT/HROG" for "catalog", in place of any that has the same strokes. A
// refused entry changes nothing.
export fn Dictionary.add(edit self, outline: [u8], translation: [u8]) fails BadEntry {
  claim terminates
  claim if fails { identical(self, old self) }
  claim succeeds == (parse_entry(outline, translation) succeeds)
  claim if parse_entry(outline, translation) returns entry { @has_added([entry], old self) }

  @put(parse_entry(outline, translation))
}

// Adds all the entries of a file in Plover's JSON format, or fails and adds none. A later entry
// replaces an earlier one, so load a general dictionary first, and the hearing's own last.
export fn Dictionary.load(edit self, file: [u8]) fails BadFile {
  claim terminates
  claim if fails { identical(self, old self) }
  claim succeeds == (parse_file(file) returns parsed and parsed.1.is_empty())
  claim if succeeds { @has_added(parse_file(file).0, old self) }

  (entries, refused) = parse_file(file)
  if refused.first() is some(first) { fail :refused(first) }
  @put_all(entries)
}

// Does the same as `load`, but leaves out the entries that are refused, and returns them.
export fn Dictionary.load_lossy(edit self, file: [u8]) -> List<RefusedEntry> fails BadFile {
  claim terminates
  claim if fails { identical(self, old self) }
  claim succeeds == (parse_file(file) succeeds)
  claim if succeeds {
    @has_added(parse_file(file).0, old self) and result == parse_file(file).1
  }

  (entries, refused) = parse_file(file)
  @put_all(entries)
  refused
}

internal fn Dictionary.get(self, outline: [Stroke]) -> read List<Piece>? { @entries.get(outline) }

// Does the same as `get`, but a number that has no entry acts as if it had one of its digits.
internal fn Dictionary.translation(self, outline: [Stroke]) -> List<Piece>? {
  claim if @get(outline) is not none { result == @get(outline) }
  claim (result is not none)
    == (@get(outline) is not none or (outline.size == 1 and stroke.is_number(outline[0])))

  if @get(outline) is some(entry) { return entry }
  [only] = outline else return none
  if stroke.is_number(only) { notation.number(stroke.digits(only)) } else { none }
}

// Says that the keys aren't a number, or the last stroke of any entry.
pub spec fn Dictionary.ends_no_entry(self, keys: u32) -> Bool {
  not stroke.is_number(keys) and every outline, _ in @entries { outline.last() != keys }
}

// Says that this is the earlier dictionary with the entries added. Each outline has the last
// translation that they give it, or else the one that it had.
spec fn Dictionary.has_added(self, entries: [Entry], earlier: Dictionary) -> Bool {
  every outline: List<Stroke> {
    @get(outline) == (last_translation(entries, outline) else earlier.get(outline))
  }
}

spec fn last_translation(entries: [Entry], outline: [Stroke]) -> List<Piece>? {
  last = try entries.last()
  if last.outline == outline { return last.translation }
  last_translation(entries[..entries.size - 1], outline)
}

fn Dictionary.put_all(edit self, take entries: List<Entry>) {
  claim @has_added(entries, old self)

  for done, entry in take entries {
    invariant @has_added((old entries)[..done], old self)

    @put(entry)
  }
}

fn Dictionary.put(edit self, take entry: Entry) {
  Entry { outline, translation } = take entry
  @longest = max(@longest, outline.size)
  @entries[outline] = translation
}

fn parse_entry(outline: [u8], translation: [u8]) -> Entry fails BadEntry {
  Entry { outline: parse_outline(outline), translation: parse_translation(translation) }
}

fn parse_file(file: [u8]) -> (List<Entry>, List<RefusedEntry>) fails BadFile {
  var entries = List<Entry>(), refused = List<RefusedEntry>()
  {
    document = json.parse_with(file, json.Options { allow_duplicates: true })
    for member in document.root().entries() {
      entry = parse_entry(member.name, member.value.text()) catch BadEntry(problem) {
        refused.push(RefusedEntry { outline: member.name, problem })
        continue
      }

      entries.push(entry)
    }
  } catch json.Error(error) {
    fail :malformed(error.public_message())
  }

  (entries, refused)
}
