// The English words that have a period of their own. Each is looked up by its key.
import ./word_list { word_list }

// These come before a name or an example, so their period never ends a sentence.
const titles = word_list("mr mrs dr prof st mt gen capt lt col gov rev sen vs cf e.g i.e approx")

// The period of one of these, or of an initial, ends a sentence only if a usual first word follows.
const abbreviations = word_list("""
  etc al fig figs no vol ch pp ca eq ms jr sr inc ltd co dept univ ph.d ft pres rep adm maj sgt fr mme
  jan feb mar apr jun jul aug sep sept oct nov dec
  """)

pub fn is_title(key: Str) -> Bool { titles.has(key) }

pub fn may_be_abbreviation(key: Str) -> Bool {
  is_initials = key.split('.').all(part => part.size == 1 and not part[0].is_digit())
  is_initials or abbreviations.has(key)
}
