// Recognizes the echo of the command that was sent.

pub const max_size = 256

pub type Echo { buffer: [u8; max_size + 1], size: Size } where size <= max_size

pub fn Echo.new(command: [u8]) -> Echo {
  require command.size <= max_size

  var echo = Echo { buffer: ['\r'; max_size + 1], size: command.size }
  echo.buffer[..command.size].copy_from(command)
  echo
}

pub fn Echo.command(self) -> [u8] { @buffer[..@size] }

// Returns the command and then Enter.
pub fn Echo.keystrokes(self) -> [u8] { @buffer[..@size + 1] }
