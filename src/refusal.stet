// The failures that are worded for the organizer.

// A reason not to go on with the folders that the command line names.
pub data Refusal { message: Text }

pub fn refusal(message: Str) -> Refusal { Refusal { message } }

// Why the folder couldn't be written, or the report printed.
pub data NotWritten { message: Text }
