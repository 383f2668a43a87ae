// A seal compares languages, so they're a closed list. If people typed them, "english" would slip
// past a seal on "English". To add one, add a case.
pub type Language =
  | albanian
  | ancient_greek
  | arabic
  | armenian
  | basque
  | bengali
  | bulgarian
  | catalan
  | chinese
  | croatian
  | czech
  | danish
  | dutch
  | english
  | estonian
  | finnish
  | french
  | georgian
  | german
  | greek
  | hebrew
  | hindi
  | hungarian
  | icelandic
  | indonesian
  | irish
  | italian
  | japanese
  | korean
  | latin
  | latvian
  | lithuanian
  | norwegian
  | old_english
  | old_norse
  | persian
  | polish
  | portuguese
  | romanian
  | russian
  | sanskrit
  | serbian
  | slovak
  | slovene
  | spanish
  | swahili
  | swedish
  | tamil
  | thai
  | turkish
  | ukrainian
  | urdu
  | vietnamese
  | welsh
  | yiddish

pub fn Language.label(self) -> Text { @name.split('_').list().map(capitalized).join(" ") }

fn capitalized(word: Str) -> Text {
  first = word.first_bytes(1)
  "{first.upper_ascii()}{word.strip_prefix(first) else ""}"
}

expect Language.french.label() == "French"
expect Language.ancient_greek.label() == "Ancient Greek"
