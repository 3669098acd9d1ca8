// Stands between the screen's loop and the terminal, to tell whether a key came after a warning,
// and to keep what's typed during slow work.
//
// A key doesn't say when it was pressed, and may have waited behind slow work, so the clock is no
// guide. But the loop only asks for keys once it has handled the earlier ones and drawn the screen.
// So while it waits for one, any warning is on the screen, and the next key hasn't been pressed.
// Only that idle time counts as time to read a warning.
import io
import screen_io { ScreenIo }
import tasks

const time_to_read = 500ms

// A wait is timed in steps, since one that ends late may have had a key waiting all along.
const step = 20ms

pub type Record {
  idle: Duration = 0s,
  // Idle time is only counted while some warning still needs it.
  needed: Duration = 0s,
  // What has been read from the terminal, and not yet given to the loop.
  typed_ahead: List<u8> = [],
}

pub shared port Keyboard = Record { start_timer, is_read, is_timing, add_idle, keep, take_typed }

pub fn Record.new() -> Record { Record {} }

// Runs out once there's been time to read a warning.
pub type Timer { read_at: Duration }

pub fn Record.start_timer(edit self) -> Timer {
  @needed = @idle + time_to_read
  Timer { read_at: @needed }
}

// Whether there was time to read its warning before the key that's being handled was pressed.
pub fn Record.is_read(self, timer: Timer) -> Bool { @idle >= timer.read_at }

fn Record.is_timing(self) -> Bool { @idle < @needed }

fn Record.add_idle(edit self, time: Duration) { @idle += time }

fn Record.keep(edit self, bytes: [u8]) { @typed_ahead.extend(bytes) }

pub fn Record.take_typed(edit self, max_bytes: Size) -> List<u8> {
  rest = @typed_ahead.split_off(min(max_bytes, @typed_ahead.size))
  replace(edit @typed_ahead, rest)
}

// Keeps what's typed until this is canceled or the terminal closes, which throws away unread keys.
pub fn collect() {
  while (io.read_stdin_chunk() catch _ { none }) is some(bytes) { Keyboard.keep(bytes) }
}

pub data Watcher {}

pub Watcher is ScreenIo {
  forward size, palette, is_full_screen, hold, release, draw, write, wait_for_resize, suspend

  fn read(self, max_bytes: Size) -> ScreenIo.read {
    typed = Keyboard.take_typed(max_bytes)
    if not typed.is_empty() { return :bytes(typed) }

    while Keyboard.is_timing() {
      start = Clock.monotonic()
      found = tasks.limit_waits(step, () => ScreenIo.read(max_bytes))
      waited = Clock.monotonic() - start
      if waited < 2 * step { Keyboard.add_idle(waited) }
      if found is not :timed_out or tasks.is_canceled() { return found }
    }

    ScreenIo.read(max_bytes)
  }
}
