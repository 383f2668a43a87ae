// Sample holdings, which a librarian can load into an empty catalog. The works are real, and every
// edition, editor, translator and publisher is invented.
import calls
import server/backend { Staff, Tx }
import ../share/languages { Language }
import ./cataloging { Entry, PartEntry }
import ./holdings { Form, Kind, Work }
import ./state { State }

export mutation load(_: Staff, edit db: State, edit tx: Tx) {
  if db.works.size() > 0 or db.volumes.size() > 0 {
    fail calls.invalid("The samples only go into an empty catalog.")
  }

  ids = Classic.all.map(_ => tx.new_id())
  for classic in Classic.all {
    work = Work {
      author: classic.author,
      title: classic.title,
      language: classic.language,
      written: classic.written,
    }

    db.works.insert(ids[Int(classic)], work)
  }

  for sample in Sample.all {
    _ = cataloging.accession(edit db, entry_for(sample, ids), sample.copies)
  }
}

fn entry_for(sample: Sample, work_ids: [Text]) -> Entry {
  var parts = List<PartEntry>()
  for id, (classic, form, language, credit, extent) in parts_of(sample) {
    parts.push(PartEntry { id, work_id: work_ids[Int(classic)], form, language, credit, extent })
  }

  Entry {
    title: sample.title,
    imprint: sample.imprint,
    kind: sample.kind,
    note: note_on(sample),
    tool_for: tool_for(sample),
    parts,
  }
}

table Classic | author: Str           | title: Str          | language: Language | written: Str {
  bovary      | "Flaubert, Gustave"   | "Madame Bovary"     | :french            | "1857"
  coeur       | "Flaubert, Gustave"   | "Un cœur simple"    | :french            | "1877"
  fleurs      | "Baudelaire, Charles" | "Les Fleurs du mal" | :french            | "1857"
  samsa       | "Kafka, Franz"        | "Die Verwandlung"   | :german            | "1915"
  duino       | "Rilke, Rainer Maria" | "Duineser Elegien"  | :german            | "1923"
  inferno     | "Dante Alighieri"     | "Inferno"           | :italian           | "c. 1314"
  dama        | "Chekhov, Anton"      | "Dama s sobachkoy"  | :russian           | "1899"
  shinel      | "Gogol, Nikolai"      | "Shinel"            | :russian           | "1842"
}

// They're numbered in this order, from 1.
pub table Sample | title: Str                           | imprint: Str              | kind: Kind      | copies: Int {
  bovary_text    | "Madame Bovary: mœurs de province"   | "Rouen: Quai, 1999"       | :source_edition | 2
  bovary_notes   | "Lire Madame Bovary"                 | "Lyon: Traboule, 2008"    | :commentary     | 1
  bovary_1896    | "Madame Bovary: Provincial Manners"  | "London: Harbin, 1896"    | :translation    | 1
  bovary_2004    | "Madame Bovary: A New Version"       | "Boston: Lantern, 2004"   | :translation    | 2
  bovary_german  | "Frau Bovary"                        | "Leipzig: Weidling, 1952" | :translation    | 1
  french_reader  | "A Century of French Writing"        | "Leeds: Calder Row, 1974" | :anthology      | 1
  coeur_facing   | "Un cœur simple / A Simple Heart"    | "Bath: Verso-Recto, 1988" | :facing_page    | 1
  fleurs_text    | "Les Fleurs du mal: texte de 1861"   | "Paris: Cygne, 1975"      | :source_edition | 2
  fleurs_facing  | "Flowers of Evil, with the French"   | "Bath: Verso-Recto, 1993" | :facing_page    | 1
  french_words   | "Trésor de la langue du XIXe siècle" | "Nancy: Stanislas, 1971"  | :dictionary     | 2
  norman_words   | "Glossaire du parler normand"        | "Caen: Bocage, 1887"      | :dictionary     | 1
  samsa_text     | "Die Verwandlung: Faksimile"         | "Prag: Moldau, 2003"      | :source_edition | 2
  samsa_notes    | "Kafka’s Vermin: A Companion"        | "Toronto: Annex, 2011"    | :commentary     | 1
  samsa_english  | "The Transformation"                 | "New York: Bowery, 1949"  | :translation    | 1
  samsa_spanish  | "La transformación"                  | "Rosario: Paraná, 1962"   | :translation    | 1
  duino_facing   | "Duino Elegies, with the German"     | "Bath: Verso-Recto, 2001" | :facing_page    | 2
  duino_text     | "Duineser Elegien"                   | "Bern: Aare, 1984"        | :source_edition | 1
  german_words   | "Wörterbuch des Prager Deutsch"      | "Wien: Kastell, 1996"     | :dictionary     | 1
  inferno_text   | "Inferno, con il commento"           | "Ravenna: Pineta, 1991"   | :source_edition | 3
  inferno_verse  | "Hell, in English Terza Rima"        | "Oxford: Folly, 1933"     | :translation    | 1
  italian_words  | "Vocabolario del Trecento"           | "Siena: Contrada, 1968"   | :dictionary     | 1
  russian_tales  | "Russkaya povest: Gogol, Chekhov"    | "Tartu: Emajõgi, 1982"    | :source_edition | 2
  world_stories  | "Great Short Novels of Europe"       | "Chicago: Loop, 1958"     | :anthology      | 1
  russian_words  | "Slovar russkogo byta XIX veka"      | "Tver: Volga, 2002"       | :dictionary     | 1
}

type SamplePart = (Classic, Form, Language, Str, Str)

fn parts_of(sample: Sample) -> List<SamplePart> {
  match sample {
    :bovary_text => [(:bovary, :original, :french, "Odile Varenne", "With the variants")]
    :bovary_notes => [(:bovary, :commentary, :french, "Luc Ferrand", "")]
    :bovary_1896 => [(:bovary, :translation, :english, "Edith Marlowe", "")]
    :bovary_2004 => [(:bovary, :translation, :english, "Nora Quill", "")]
    :bovary_german => [(:bovary, :translation, :german, "Ilse Brandt", "")]
    :french_reader => [
      (:fleurs, :translation, :english, "Hugh Penrose", "Twelve poems"),
      (:bovary, :translation, :english, "Alec Tennant", "Part II, chapter 8"),
      (:coeur, :commentary, :english, "Alec Tennant", "An essay"),
    ]
    :coeur_facing => [
      (:coeur, :original, :french, "", ""),
      (:coeur, :translation, :english, "Joan Askew", ""),
    ]
    :fleurs_text => [(:fleurs, :original, :french, "Marc Aubrac", "")]
    :fleurs_facing => [
      (:fleurs, :original, :french, "", ""),
      (:fleurs, :translation, :english, "Cyril Dane", ""),
    ]
    :samsa_text => [(:samsa, :original, :german, "Vera Holub", "")]
    :samsa_notes => [
      (:samsa, :commentary, :english, "Ruth Adler", ""),
      (:samsa, :translation, :english, "Ruth Adler", "Part I, in an appendix"),
    ]
    :samsa_english => [(:samsa, :translation, :english, "A. L. Roth", "")]
    :samsa_spanish => [(:samsa, :translation, :spanish, "Inés Galván", "")]
    :duino_facing => [
      (:duino, :original, :german, "", ""),
      (:duino, :translation, :english, "Peter Lisle", ""),
    ]
    :duino_text => [(:duino, :original, :german, "Urs Amstutz", "")]
    :inferno_text => [
      (:inferno, :original, :italian, "Bice Renzi", ""),
      (:inferno, :commentary, :italian, "Bice Renzi", ""),
    ]
    :inferno_verse => [(:inferno, :translation, :english, "Maud Ashby", "")]
    :russian_tales => [
      (:shinel, :original, :russian, "Lidia Sepp", ""),
      (:dama, :original, :russian, "Lidia Sepp", ""),
    ]
    :world_stories => [
      (:shinel, :translation, :english, "Clara Voss", ""),
      (:coeur, :translation, :english, "Miles Orton", ""),
      (:dama, :translation, :english, "Clara Voss", ""),
      (:samsa, :translation, :english, "Miles Orton", ""),
    ]
    :french_words | :norman_words | :german_words | :italian_words | :russian_words => []
  }
}

table tool_for(sample: Sample) -> Language? {
  :french_words or :norman_words => :french
  :german_words                  => :german
  :italian_words                 => :italian
  :russian_words                 => :russian
  else                           => none
}

table note_on(sample: Sample) -> Str {
  :bovary_text  => "Gives the cuts that the Revue de Paris made, in the margin."
  :bovary_1896  => "Softens the cab ride. The spine is fragile."
  :norman_words => "Good on farm tools, cider and weddings."
  :samsa_notes  => "Spends a chapter on how to translate the first sentence."
  else          => ""
}
