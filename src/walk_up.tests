// The numbered cases are those of the ticket that added lending at the desk.
import server/scenarios
import ./booking { translator }
import ./main { play }
import ./samples { stocked }

with scenarios

test "a librarian finds a copy by its shelfmark, or is told what's wrong with that" {
  play(() => {
    librarian = stocked()
    expect librarian.send(Server.walk_up.look_up("1-b")) == :found(ShelvedCopy {
      volume_number: 1,
      copy_index: 1,
      title: "Madame Bovary: mœurs de province",
    })

    for (typed, reason) in [
      ("9999-A", "No volume has the number 9999."),
      ("0-a", "No volume has the number 0000."),
      ("2-b", "“Lire Madame Bovary” has no copy 0002-B."),
      ("0002", "Enter a shelfmark such as 0002-A."),
    ] {
      expect librarian.send(Server.walk_up.look_up(typed)) == :unknown(reason)
    }

    expect translator("ann").client.send(Server.walk_up.look_up("1-b")) fails e
      and e.kind is :forbidden
  })
}
