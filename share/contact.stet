// How staff are told who someone is.
import fields

// Anyone can join under any name, so it always comes with their address, which nobody else has.
pub data Contact { name: Text, email: Text }

pub Contact is fields.Fields

pub fn Contact.label(self) -> Text { "{@name} ({@email})" }
