// The failures that the modules share. A failed file operation is an io.Error.

// The user asked for something that can't be done. The message says why.
pub data Refused { message: Text }

// A store's files don't hold what was written to them.
pub data Damaged { what: Text }
