// Who may do what. Queries and mutations get their rows from these functions, and don't test the
// user themselves.
import server/backend { User }
import ./records { Answer }
import ./state { State }

// Every answer, with its id.
pub fn answers(db: State, _user: User) -> List<(Text, Answer)> { db.answers.all().to_list() }
