// nestlock's own exit codes. Any other is the command's, or std/cli's 2 for a wrong command line.
pub const refused: u8 = 123
pub const timed_out: u8 = 124
pub const failed: u8 = 125
pub const cannot_run: u8 = 126
pub const not_found: u8 = 127
pub const closed_pipe: u8 = 141
