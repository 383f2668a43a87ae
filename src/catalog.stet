// The catalog as a manual: a chapter for each source language, a numbered section for each work,
// and a last section for that language's tools.
import calls
import fields
import text_search
import server/backend { User }
import ../share/languages { Language }
import ../share/shelfmarks { part_number }
import ./access
import ./cataloging
import ./holdings { Form, Kind, Part, Volume }
import ./seal { Project }
import ./state { State }
import ./works { ListedWork }

pub data ListedPart {
  work_id: Text,
  author: Text,
  title: Text,
  form: Form,
  language: Language,
  credit: Text,
  extent: Text,
  is_sealed: Bool,
}

// A volume as one reader sees it. If it's sealed for her, its note is left out, since that may
// discuss the translation.
pub data Listing {
  key number: Int,
  title: Text,
  imprint: Text,
  kind: Kind,
  note: Text,
  tool_for: Language?,
  parts: List<ListedPart>,
  copy_count: Int,
  copies_in: Int,
  is_sealed: Bool,
}

pub Listing is fields.Fields

// `work` is none for the section of tools. `number` is no key, since it changes when a work is
// added or moved.
pub data Section { number: Text, work: ListedWork?, volume_numbers: List<Int> }
pub data Chapter { key language: Language, number: Int, sections: List<Section> }
pub data OpenChapter { chapter: Chapter, listings: List<Listing> }

export query is_empty(_: User, db: State) -> Bool { db.volumes.size() == 0 }

export query contents(_: User, db: State) -> List<Chapter> { chapters(db) }

export query chapter(user: User, db: State, language: Language) -> OpenChapter {
  found = chapters(db).first_where(it => it.language == language)
    else fail calls.not_found("The catalog has nothing in {language.label()}.")
  numbers = Set.of(found.sections.flat_map(section => section.volume_numbers))
  seals = access.projects_of(db, user, user.id)
  OpenChapter { chapter: found, listings: listings(db, seals, (number, _) => numbers.has(number)) }
}

// Each word is looked for in each volume. This has room for a whole title, author and imprint.
pub type SearchWords = Text where it.char_count() <= 500

export query search(user: User, db: State, words: SearchWords) -> List<Listing> {
  listings(db, access.projects_of(db, user, user.id), (_, _) => true)
    .filter(it => matches(it, words))
}

export query volume(user: User, db: State, number: Int) -> Listing {
  listing(db, access.projects_of(db, user, user.id), number, cataloging.find(db, number))
}

fn chapters(db: State) -> List<Chapter> {
  var by_work = Map<Text, List<Int>>(), tools = Map<Language, List<Int>>()
  for (number, volume) in db.volumes.all().to_list() {
    for work_id in Set.of(volume.parts.map(part => part.work_id)) {
      by_work.get_or_insert(work_id, []).push(number)
    }

    if volume.tool_for is some(language) { tools.get_or_insert(language, []).push(number) }
  }

  all_works = works.in_order(db)
  var found = List<Chapter>()
  for language in Language.all {
    number = found.size + 1
    var sections = List<Section>()
    for i, work in all_works.filter(it => it.work.language == language) {
      sections.push(Section {
        number: "{number}.{i + 1}",
        work,
        volume_numbers: by_work.get(work.id) else [],
      })
    }

    if tools.get(language) is some(volume_numbers) {
      sections.push(Section { number: "{number}.T", work: none, volume_numbers })
    }

    if not sections.is_empty() { found.push(Chapter { language, number, sections }) }
  }

  found
}

// `seals` has the projects of the reader that they're for.
pub fn listings(db: State, seals: [Project], is_wanted: fn(Int, Volume) -> Bool) -> List<Listing> {
  var found = List<Listing>()
  for (number, volume) in db.volumes.all().to_list() {
    if is_wanted(number, volume) { found.push(listing(db, seals, number, volume)) }
  }

  found
}

fn listing(db: State, seals: [Project], number: Int, volume: Volume) -> Listing {
  Volume { title, imprint, kind, tool_for, .. } = volume
  is_sealed = seals.any(project => project.seals(volume))
  note: Text = if is_sealed { "" } else { volume.note }
  parts = volume.parts.map(part => listed_part(db, seals, part))
  copy_count = volume.copies.count(it => it is :in_service)
  copies_in = copy_count - db.holds_on(number).count(hold => hold.is_out)
  Listing { number, title, imprint, kind, note, tool_for, parts, copy_count, copies_in, is_sealed }
}

fn listed_part(db: State, seals: [Project], part: Part) -> ListedPart {
  Part { work_id, form, language, credit, extent, .. } = part
  work = db.works.get(work_id) else panic("a work is never removed")
  is_sealed = seals.any(project => project.lifted_at is none and project.is_translated_by(part))
  ListedPart {
    work_id,
    author: work.author,
    title: work.title,
    form,
    language,
    credit,
    extent,
    is_sealed,
  }
}

fn matches(listed: Listing, words: Str) -> Bool {
  parts = listed.parts.map(it => "{it.author} {it.title} {it.credit} {it.language.label()}")
  tool_for = listed.tool_for?.label() else ""
  text = "{part_number(listed.number)} {listed.title} {listed.imprint} {listed.kind.label} {tool_for} {parts.join(" ")}"
  words.words().list().all(word => text_search.contains(text, word))
}
