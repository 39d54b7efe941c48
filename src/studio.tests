// Helpers that set a studio up for the other files' scenes.
import server/scenarios { TestClient }
import ./account { joined, signed_in }
import ./people { id_of }

// Has someone join, and lets them in.
pub fn student(name: Str) -> TestClient {
  (newcomer, tutor) = (joined(name), signed_in("admin"))
  tutor.send(Server.people.let_in(id_of(tutor, name)))
  newcomer
}
