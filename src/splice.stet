// The one way that a text is changed.

// Replaces the bytes from `start` up to `end`.
pub data Splice { start: Size, end: Size, added: List<u8> = [] } where start <= end

pub spec fn Splice.on(self, text: [u8]) -> List<u8> {
  if @end <= text.size { text[..@start] + @added + text[@end..] } else { text }
}

// How much longer it makes the text.
pub fn Splice.growth(self) -> Int { @added.size - (@end - @start) }

// Returns the splice that would take this one back, once it had been applied to `text`.
pub fn Splice.undoing(self, text: [u8]) -> Splice {
  Splice { start: @start, end: @start + @added.size, added: copy text[@start..@end] }
}

// Returns the splice that takes this one back.
pub fn Splice.apply(self, edit text: List<u8>) -> Splice {
  require @end <= text.size
  claim text == (old text)[..@start] + @added + (old text)[@end..]
  claim result.end <= text.size
  claim old text == text[..result.start] + result.added + text[result.end..]

  inverse = @undoing(text)
  text.replace_range(@start, @end, @added)
  inverse
}
