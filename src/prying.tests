// What the scenes in access.tests and privacy.tests share, to see whether a secret gets out.
import calls { Edit }
import server/scenarios { TestClient, checkpoint }
import ../share/hiking { bunks_by_hut }
import ./account { joined, mailed_code }
import ./fixtures { july, lake, pass, ridge, summer_terms, three_huts }
import ./huts
import ./lottery
import ./nights
import ./reset

// This call has to tell a leader whether their own trip has room for more people. So it's left out
// of a scene whose worlds differ in that, and the last scene in privacy.tests checks that it tells
// no more.
pub const growing = "POST /_calls/parties/change_size"

// Makes the calls that two_worlds can't find all the arguments for. It compares the replies.
pub fn pry(outsiders: [TestClient], season_id: Str) {
  for outsider in outsiders {
    for hut_id in [lake, pass, ridge] {
      for day in [5, 6, 9] {
        _ = outsider.post_call(Server.nights.guest_list(season_id, hut_id, july(day)))
      }
    }

    _ = outsider.post_call(Server.lottery.draw(season_id, summer_terms()))
    bunks = bunks_by_hut(three_huts())
    _ = outsider.post_call(Server.huts.set_bunks(season_id, Edit.of(bunks, bunks)))
  }

  // A new password signs its owner out, so this is for an account that nothing else uses.
  _ = joined("eve")
  since = checkpoint()
  outsiders[0].send(Server.reset.send_link("eve@example.com"))
  outsiders[0].send(Server.reset.set_password(mailed_code("eve", since), "another-password"))
}
