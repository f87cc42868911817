// What a form's rules fail with, when what's been entered can't be saved yet.

// The reason is a sentence, which the form shows as it is.
pub data Unfinished { reason: Text }
