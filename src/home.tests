import server/scenarios
import ./main { play }
import ./people { invited }

test "someone who isn't on the roster is told so in the word that earlier pages know"
    with scenarios {
  play(() => {
    (ann, _) = invited("ann")
    expect ann.send(Server.home.show()) is :not_on_roster
    expect ann.post_call(Server.home.show()).body == `"unlisted"`
  })
}
