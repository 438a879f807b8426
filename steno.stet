// Translates a reporter's strokes into text, for a program that keeps the keyboard and the display.
pub module
