// Translates a reporter's strokes into text, for a program that keeps the keyboard and the display.
pub module

import ./stroke { Stroke }

pub type Key = stroke.Key

// Returns the keys of a stroke in raw form, such as "KAT" or "-G", or none if it isn't one.
export fn parse_stroke(raw: [u8]) -> u32? { stroke.parse(raw) }

// Returns the raw form of a stroke, or none if `keys` is 0 or has a bit that isn't a key's.
export fn format_stroke(keys: u32) -> Text? { stroke.raw_form(try Stroke.of(keys)) }
