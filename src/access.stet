// Who may see and do what. Queries and mutations don't test the user themselves.
import server/backend { User }
import ./roles { Role }

pub fn is_officer(user: User) -> Bool { user.role >= Role.officer.rank() }
