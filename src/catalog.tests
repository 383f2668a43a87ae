import test_tabs { css }
import server/scenarios
import ./helpers { joined, play, signed_in, stocked }
import ./samples

with scenarios, test_tabs

test "only a librarian loads the samples, and only once" {
  play(() => {
    (ann, librarian) = (joined("ann"), signed_in("admin"))
    tab = ann.open_tab("/catalog")
    expect tab.is_visible("Nothing has been cataloged yet.")
    expect not tab.is_visible("Load the sample holdings")
    expect ann.send(Server.samples.load()) fails e and e.kind is :forbidden

    office = librarian.open_tab("/")
    office.click("Enter volumes, or load the samples")
    office.click("Load the sample holdings")
    expect office.texts(css("h2")) == ["1French", "2German", "3Italian", "4Russian"]
    expect librarian.send(Server.samples.load()) fails e and e.message.contains("empty catalog")
  })
}

test "the contents number the works by author, and count a volume once for each work" {
  play(() => {
    tab = stocked().open_tab("/catalog")
    french = ".contents section:first-child"
    expect tab.texts(css("{french} cite"))
      == ["Les Fleurs du mal", "Madame Bovary", "Un cœur simple"]
    expect tab.texts(css("{french} .part-number"))
      == ["1.1", "3 vols.", "1.2", "6 vols.", "1.3", "3 vols.", "1.T", "2 vols."]
  })
}

test "a chapter lists an anthology under each work that it contains" {
  play(() => {
    tab = stocked().open_tab("/catalog/russian")
    expect tab.texts(css(".parts-list .part-number")) == ["0022", "0023", "0022", "0023", "0024"]
    expect tab.count(css("small", text: "and 3 other parts")) == 2
    tab.visit("/catalog/welsh")
    expect tab.is_visible("The catalog has nothing in Welsh.")
  })
}

test "a search looks inside volumes, and ignores accents" {
  play(() => {
    tab = stocked().open_tab("/catalog")
    tab.type("Search the catalog", "kafka english")
    expect tab.texts(css(".parts-list .part-number")) == ["0013", "0014", "0023"]
    tab.type("Search the catalog", "galvan")
    expect tab.texts(css(".parts-list .part-number")) == ["0015"]
    tab.type("Search the catalog", "tolstoy")
    expect tab.is_visible("No volume matches that.")
  })
}

test "a search may be 500 characters long, and no longer" {
  play(() => {
    (_, ann) = (stocked(), joined("ann"))
    for (length, status) in [(500, 200), (501, 400), (50_000, 400)] {
      words = "é ".repeat(length / 2) + "é".repeat(length % 2)
      expect ann.post("/_calls/catalog/search", "\{\"words\":\"{words}\"\}").status() == status
    }

    tab = ann.open_tab("/catalog?search={"a".repeat(501)}")
    expect tab.is_visible("Keep the search to 500 characters.")
  })
}

test "a volume is drawn with a numbered gathering for each part" {
  play(() => {
    _ = stocked()
    tab = joined("ann").open_tab("/volumes/6")
    expect tab.count(css(".gathering")) == 3
    expect tab.texts(css(".procedure cite"))
      == ["Les Fleurs du mal", "Madame Bovary", "Un cœur simple"]
    expect tab.is_visible("English translation by Alec Tennant · Part II, chapter 8")
    expect not tab.is_visible("Correct the entry")
    tab.visit("/volumes/99")
    expect tab.is_visible("That volume isn't in the catalog.")
  })
}
