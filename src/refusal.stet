// The failures that are worded for the organizer.
import io

// A reason not to go on with the folders that the command line names.
pub data Refusal { message: Text }

pub fn refusal(message: Str) -> Refusal { Refusal { message } }

// Why the folder couldn't be written, or the report printed.
pub data NotWritten { message: Text }

pub fn not_written(e: io.Error) -> NotWritten { NotWritten { message: e.unquoted() } }
