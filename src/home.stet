// What the first screen shows.
import server/backend { User }
import ./access
import ./overview { Overview }
import ./state { State }
import ./statuses { OwnStatus }

pub type Home = overview(Overview) | own_status(OwnStatus) | unlisted

export query show(user: User, db: State) -> Home {
  viewer = access.viewer(user)
  if viewer.role() is not :worker { return :overview(overview.overview(db, viewer)) }
  if statuses.own(db, viewer) is some(own) { :own_status(own) } else { :unlisted }
}
