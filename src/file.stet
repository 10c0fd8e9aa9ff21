// One file of a problem, as it stands in the editor and as it was on disk.
import ./buffer { Buffer }

// A file is *edited* if its text isn't what it was when it was last read, saved or added. Only
// edits are worth a question at Ctrl-Q, or keeping after a signal.
//
// It's *unsaved* if it's edited, or has never been on disk, as with a new test that's still empty.
// An unsaved file has a *, Ctrl-A saves it, and reading the folder again leaves it alone.
pub type File {
  pub readonly name: Text,
  pub readonly buffer: Buffer,
  // The text as it was last read, saved or added.
  pub readonly original: Frozen<List<u8>>,
  pub readonly is_on_disk: Bool,
  pub readonly is_edited: Bool = false,
  // A test that couldn't be read has no text, and can't be opened.
  pub readonly read_error: Text? = none,
}
  claim @is_edited == (@buffer.text.value != @original.value)
  // A test that couldn't be read has nothing to save.
  claim @read_error is none or (@is_on_disk and not @is_edited)

pub fn File.new(name: Str, take text: List<u8>, is_on_disk: Bool) -> File {
  buffer = Buffer.new(text)
  File { name, original: buffer.text, buffer, is_on_disk }
}

// What came of reading a file that exists.
pub type Contents = text(List<u8>) | unreadable(reason: Text)

pub spec fn shows(file: File, contents: Contents) -> Bool {
  match contents {
    :text(text) => file.read_error is none and file.buffer.text.value == text
    :unreadable(_) => file.read_error is not none
  }
}

pub fn File.from_disk(name: Str, take contents: Contents) -> File {
  claim result.name == name, shows(result, old contents), not needs_saving(result)

  match take contents {
    :text(text) => File.new(name, text, is_on_disk: true)
    :unreadable(reason) => File { ..File.new(name, [], is_on_disk: true), read_error: reason }
  }
}

pub fn File.is_readable(self) -> Bool { @read_error is none }

pub fn File.is_unsaved(self) -> Bool { @is_edited or not @is_on_disk }

// What `is_unsaved` means, in terms of the texts alone.
pub spec fn needs_saving(file: File) -> Bool {
  file.buffer.text.value != file.original.value or not file.is_on_disk
}

// Returns whether the disk is as it was when this was last read or saved. `found` is none if
// there's no such file.
pub fn File.is_based_on(self, found: read Contents?) -> Bool {
  match found {
    none => not @is_on_disk
    some(:text(text)) => @is_on_disk and @is_readable() and text == @original.value
    some(:unreadable(reason)) => @read_error == reason
  }
}

pub fn File.gives_way_to(self, found: read Contents?) -> Bool {
  not @is_unsaved() and not @is_based_on(found)
}

pub fn File.has_text_of(self, other: File) -> Bool {
  @is_readable() and other.is_readable() and @buffer.bytes() == other.buffer.bytes()
}

pub fn File.set_buffer(edit self, take buffer: Buffer) {
  require @is_readable()

  @is_edited = buffer.bytes() != @original.value
  @buffer = buffer
}

pub fn File.mark_saved(edit self) {
  @original = @buffer.text
  @is_on_disk = true
  @is_edited = false
}
