// The first screen, which depends on who is looking.
import ../../src/home
import ./layout { Shell }
import ./my_status { MyStatus }
import ./overview { OverviewPanel }

view HomeScreen() at "/" in Shell {
  live shown = await Server.home.show()

  match @shown {
    :own_status(own) => <MyStatus own={own}/>
    :not_on_roster => <p class="empty">
      "You aren't on the roster yet. Ask the training manager to add you."
    </p>
    :overview(overview) => <OverviewPanel shown={overview}/>
  }
}
