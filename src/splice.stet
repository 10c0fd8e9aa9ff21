// The one way that a text is changed.

// Replaces the bytes from `start` up to `end`.
pub data Splice { start: Size, end: Size, added: List<u8> = [] } where start <= end

pub spec fn Splice.on(self, text: [u8]) -> List<u8> {
  if @end <= text.size { text[..@start] + @added + text[@end..] } else { text }
}

// How much longer it makes the text.
pub fn Splice.growth(self) -> Int { @added.size - (@end - @start) }

// A splice that has been made. What it added is in the text, so only the size of that is kept.
pub data Replacement { start: Size, removed: List<u8>, added_size: Size }

// Where the bytes that it removed had ended.
pub fn Replacement.old_end(self) -> Size { @start + @removed.size }

// Where the bytes that it added end.
pub fn Replacement.new_end(self) -> Size { @start + @added_size }

// How much longer it made the text.
pub fn Replacement.growth(self) -> Int { @added_size - @removed.size }

// What `text` was before this was made.
pub spec fn Replacement.undone(self, text: [u8]) -> List<u8> {
  end = @start + @added_size
  if end <= text.size { text[..@start] + @removed + text[end..] } else { text }
}

// Returns what this would do to `text`.
pub fn Splice.replacement_in(self, text: [u8]) -> Replacement {
  Replacement { start: @start, removed: copy text[@start..@end], added_size: @added.size }
}

pub fn Splice.apply(self, edit text: List<u8>) -> Replacement {
  require @end <= text.size
  claim text == @on(old text), result.undone(text) == old text
  claim result.new_end() <= text.size

  made = @replacement_in(text)
  text.replace_range(@start, @end, @added)
  made
}

// Returns the splice that would make it again.
pub fn Replacement.take_back(self, edit text: List<u8>) -> Splice {
  require @new_end() <= text.size
  claim text == @undone(old text), result.on(text) == old text
  claim result.end <= text.size

  again = Splice { start: @start, end: @old_end(), added: copy text[@start..@new_end()] }
  text.replace_range(@start, @new_end(), @removed)
  again
}
