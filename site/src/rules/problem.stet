// Why something that a person entered can't be used, in a sentence to show them.
pub data Problem { message: Text }

pub fn Problem.new(message: Str) -> Problem { Problem { message } }
