// The names of currencies, categories and taxes, which match whatever their case.
import unicode

pub type Name = Text where not unicode.trim(it).is_empty(), "can't be blank"

pub type NameKey = distinct Text

pub fn key(name: Str) -> NameKey { NameKey(unicode.name_key(name)) }
