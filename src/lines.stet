// Cuts a command's input into whole lines.
import io
import system

// The input ended in the middle of a line, as it may if its writer dies or hasn't finished.
pub data HalfALine {}

// Returns the next line without its line feed, or none at the end of the input.
pub fn next(edit input: io.Reader) -> List<u8>? {
  claim never uses files except [files.read]
  claim if succeeds and result is some(line) { not line.has('\n') }

  // What's taken from the input is the line and its line feed, and nothing is left at the end.
  claim every contents: List<u8> {
    if succeeds and input.end == system.no_limit and io.holds(input.name, contents) {
      match result {
        some(line) => contents.slice((old input).position(), input.position()) == line + ['\n']
        none => (old input).position() >= contents.size
      }
    }
  }

  var searched = 0
  while input.fill(searched + 1) > searched {
    invariant input.position() == (old input).position() and searched >= 0

    if input.buffered()[searched..].find('\n') is some(at) {
      line = copy input.buffered()[..searched + at]
      input.skip(line.size + 1)
      return line
    }

    searched = input.buffered().size
  }

  if searched > 0 { fail HalfALine {} }
  none
}
