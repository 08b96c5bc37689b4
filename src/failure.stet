// Why a command stopped early, in the form that main reports it.

pub data Failure { exit_code: u8, message: LogLine }

// For a log that was read, but that breaks a rule.
pub fn Failure.refused(message: LogLine) -> Failure { Failure { exit_code: 1, message } }

// For a file, a stream or a terminal that can't be used.
pub fn Failure.unusable(message: LogLine) -> Failure { Failure { exit_code: 2, message } }
