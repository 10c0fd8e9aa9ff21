// Keeps unsaved work when the editor is stopped with no chance to ask.
//
// The editor may then be minutes into a check, or stuck on its terminal. So the work is written by
// another thread, which needs nothing from the editor but what it was last about to show.
import cores
import sockets { SignalQueue }
import tasks
import unix { SignalKind }
import ./app { App }
import ./folder

data Work { name: Text, text: Frozen<List<u8>> }

type ShownWork { files: List<Work> = [], is_taken: Bool = false }

locked port Shown = ShownWork { replace_work, take_work }
default Shown = ShownWork {}

// Returns false if it's too late for these to be kept.
fn ShownWork.replace_work(edit self, take files: List<Work>) -> Bool {
  @files = files
  not @is_taken
}

fn ShownWork.take_work(edit self) -> List<Work> {
  @is_taken = true
  @files
}

// Call this before showing the app. If it returns false, a change that's shown now would be lost.
pub fn may_show(app: App) -> Bool {
  files = app.changed_files().map(file => Work { name: file.name, text: file.buffer.text })
  Shown.replace_work(files)
}

// The user has chosen to quit without it.
pub fn discard_work() { _ = Shown.replace_work([]) }

// These are all the signals that would end the program, and that it can catch.
const fatal_signals = SignalKind.all.filter(
  signal => signal.can_be_received and signal is not :winch | :chld | :cont | :tstp
)

// These would also start the screen's time limit, or end the program when they're repeated.
const stop_requests: List<SignalKind> = [:term, :int, :hup, :quit, :xcpu]

// Runs `editor`, and keeps the work that it has shown as soon as it ends or a signal comes. Only
// then does a signal cancel it, and start the time that's left for the program to end.
pub fn while_editing<T>(path: Path, edit state: T, editor: concurrent fn(edit T)) {
  sockets.ignore_signals(stop_requests, () => sockets.receive_signals(fatal_signals, signals => {
    tasks.cancel_when_with(edit state, () => on_other_thread(signals, path), editor)
  }))
}

// Core 0 is the editor's.
fn on_other_thread(signals: SignalQueue, path: Path) {
  cores.each(2, core => if core == 1 {
    received = signals.next()
    tasks.uncanceled(forever, () => keep_work(path))
    if received is some(signal) { Signals.exit_with_signal(signal) }
  })
}

// The work goes beside the files, not over them.
fn keep_work(path: Path) {
  claim never uses files except [folder.rescue]

  for work in Shown.take_work() {
    name = folder.rescue(path, work.name, work.text.value) catch e {
      Log.line("casepad: the changes to {work.name} are lost: {e}")
      continue
    }

    Log.line("casepad: the changes to {work.name} are in {name}")
  }
}
