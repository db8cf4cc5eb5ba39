// Cuts a player's input into lines. It never waits, so an unfinished line can't delay their news.

pub const max_line_size = 400

// Enough of a line to tell that it's too long, even once a final CR has been taken off.
const max_kept_size = max_line_size + 2

pub type LineSplitter { unfinished: List<u8> = [] }
  claim @unfinished.size <= max_kept_size

pub fn LineSplitter.new() -> LineSplitter { LineSplitter {} }

// Returns the line that this byte ends, if any. One that's too long is cut, but is still too long.
pub fn LineSplitter.push(edit self, byte: u8) -> List<u8>? {
  if byte != '\n' {
    if @unfinished.size < max_kept_size { @unfinished.push(byte) }
    return none
  }

  if @unfinished.last() == '\r' { _ = @unfinished.pop() }
  replace(edit @unfinished, [])
}
