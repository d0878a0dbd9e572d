// What an officer is told of a sponsor's record, by the server and by the page.
pub const role_is_owed = "You owe your role to this person, so another officer has to decide."
