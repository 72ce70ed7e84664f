// A reason not to go on with the folders that the command line names, worded for the organizer.
pub data Refusal { message: Text }

pub fn refusal(message: Str) -> Refusal { Refusal { message } }
