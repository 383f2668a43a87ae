// The choices that several forms offer.
import text_search
import widgets/combobox
import ../../share/languages { Language }
import ../../src/projects { Summary }
import ../../src/works { ListedWork }

pub view LanguageOptions(blank: Str = "Choose…") {
  <option value="">{blank}</option>
  for language in Language.all {
    <option value={language.name}>{language.label()}</option>
  }
}

// The works that have all of the typed words.
pub fn work_options(all_works: [ListedWork], typed: Str) -> List<combobox.Option> {
  all_works
    .map(it => combobox.Option { value: it.id, label: "{it.work.title} ({it.work.author})" })
    .filter(option => has_words(option.label, typed))
}

// The projects whose translator has all of the typed words in her name or address. Their titles
// aren't searched, or "Bo" would find everyone's Bovary.
pub fn project_options(projects: [Summary], typed: Str) -> List<combobox.Option> {
  projects.filter_map(project => {
    translator = "{project.translator} ({project.address})"
    label = "{translator}: {project.name}, into {project.language.label()}"
    if not has_words(translator, typed) and not label.starts_with(typed) { return none }
    some(combobox.Option { value: project.id, label })
  })
}

fn has_words(text: Str, typed: Str) -> Bool {
  typed.words().list().all(word => text_search.contains(text, word))
}
