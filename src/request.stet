// What a key or the pointer makes of an event. Neither fires a command itself. They can only ask
// for the deepest highlighted row to be chosen, and the chain never highlights a disabled one.
pub type Request = ignore | handle | choose | choose_and_stay
