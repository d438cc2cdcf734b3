// A command that can't be carried out. The reason is shown to the player who sent it.
pub data Refusal { reason: Text }

pub fn refusal(reason: Str) -> Refusal { Refusal { reason } }
