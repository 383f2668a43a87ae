// The choices that several forms offer.
import text_search
import widgets/combobox
import ../../share/languages { Language }
import ../../src/works { ListedWork }

pub view LanguageOptions(blank: Str = "Choose…") {
  <option value="">{blank}</option>
  for language in Language.all {
    <option value={language.name}>{language.label()}</option>
  }
}

// The works that have all of the typed words.
pub fn work_options(all_works: [ListedWork], typed: Str) -> List<combobox.Option> {
  all_works
    .map(it => combobox.Option { value: it.id, label: "{it.work.title} ({it.work.author})" })
    .filter(option => typed.words().list().all(word => text_search.contains(option.label, word)))
}
