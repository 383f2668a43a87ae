// The other tests borrow from the sample holdings.
import server/scenarios { TestClient }
import ./account { signed_in }

// Loads the samples, and returns the head librarian.
pub fn stocked() -> TestClient {
  librarian = signed_in("admin")
  librarian.send(Server.samples.load())
  librarian
}
