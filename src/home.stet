// What the first screen shows.
import json { Json }
import server/backend { User }
import ./access
import ./overview { Overview }
import ./state { State }
import ./statuses { OwnStatus }

pub type Home = overview(Overview) | own_status(OwnStatus) | not_on_roster

// A page that an earlier release served may still be open, and knows that case by its old name.
pub Home is Json { not_on_roster as "unlisted" }

export query show(user: User, db: State) -> Home {
  viewer = access.viewer(user)
  if viewer.role() is not :worker { return :overview(overview.overview(db, viewer)) }
  if statuses.own(db, viewer) is some(own) { :own_status(own) } else { :not_on_roster }
}
