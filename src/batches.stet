// The conversations where one version is a helper's to correct, and ticking them off together.
import server/backend { User }
import ./access
import ./corrections { Task }
import ./owed
import ./state { State }

// `tasks` are in the order of her list.
pub data Batch { tasks: List<Task> }

export query for_version(user: User, db: State, answer_id: Text, number: Int) -> Batch {
  viewer = access.viewer_for(user)
  ids = owed.list_for_version(db, viewer.id, (answer_id, number))
  Batch { tasks: corrections.tasks_for(db, viewer, ids) }
}
