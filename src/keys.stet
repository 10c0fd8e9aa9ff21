// The keys that edit a text.
import extra/tui { Event, Key }
import ./app { Command }

const wheel_rows = 3

// `page` is how many rows of the text are on the screen.
pub fn command_for(event: Event, page: Size) -> Command? {
  match event {
    :key(:char(char), :plain | :shift) => :press(:insert(copy "{char}".bytes))
    :key(key, :plain) => plain_command(key, page)
    :key(key, :ctrl) => control_command(key)
    :key(:tab, :shift) => :move(:previous_value)
    // Terminals send a pasted line break as a carriage return.
    :paste(text) => :press(:insert(text.bytes.replace("\r\n", "\n").replace("\r", "\n")))
    :mouse(mouse) if mouse.act is :scroll_up => :move(:rows(-wheel_rows))
    :mouse(mouse) if mouse.act is :scroll_down => :move(:rows(wheel_rows))
    else => none
  }
}

table plain_command(key: Key, page: Size) -> Command? {
  :enter     | _ => :press(:line_break)
  :backspace | _ => :press(:backspace)
  :delete    | _ => :press(:delete)
  :left      | _ => :move(:left)
  :right     | _ => :move(:right)
  :up        | _ => :move(:rows(-1))
  :down      | _ => :move(:rows(1))
  :page_up   | _ => :move(:rows(-page))
  :page_down | _ => :move(:rows(page))
  :home      | _ => :move(:line_start)
  :end       | _ => :move(:line_end)
  :tab       | _ => :move(:next_value)
  _          | _ => none
}

table control_command(key: Key) -> Command? {
  :home      => :move(:text_start)
  :end       => :move(:text_end)
  :left      => :move(:previous_value)
  :right     => :move(:next_value)
  :char('e') => :next_problem
  :char('k') => :remove_line
  :char('d') => :copy_line
  :char('z') => :undo
  :char('y') => :redo
  else       => none
}
