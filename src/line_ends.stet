// An exam's lines, and those of rulings, end in a newline. An editor may also show a line as ending
// in a lone carriage return, and if that line is a comment, the next would be lost in it.

pub const advice = "this line has text after a carriage return, so end each line with a newline"

// Whether anything but more carriage returns follows one.
pub fn has_lone_return(line: [u8]) -> Bool {
  line[line.find_or_end('\r')..].any(byte => byte != '\r')
}
