// Words that take back some of what a note says: hedges such as "usually", and exceptions such as
// "except". Each reader knows a few that the others don't, and that decides some answers. So a word
// that's added to a shared list changes all of them.

const words_for_most_copies = ["usually", "normally", "commonly", "generally", "frequently"]

const words_for_some_copies = [
  "often", "sometimes", "occasionally", "rarely", "formerly", "previously",
]

// "The often missing G4" isn't marked as missing, and may not even be asked about. So these are
// few, and "commonly missing" is treated as any other word of loss is.
pub fn hedges_loss(word: Str) -> Bool { word is "often" | "usually" }

// "Not usually present" and "not only present" lose nothing, though "not actually present" does.
// Only words in -ly need listing, since no other adverb that's unknown is passed over.
pub fn hedges_absence(word: Str) -> Bool {
  words_for_most_copies.has(word)
    or word is "ordinarily" | "invariably" | "typically" | "necessarily" | "only" | "merely"
}

// In the clause before a facsimile's, as in "often found with G4 in facsimile", these may make it
// about other copies.
pub fn leads_to_other_copies(word: Str) -> Bool {
  words_for_most_copies.has(word) or words_for_some_copies.has(word) or word == "another"
}

// In a facsimile's own clause, these leave it open whether all of this copy's leaf is one.
pub fn hedges_facsimile(word: Str) -> Bool {
  words_for_most_copies.has(word) or words_for_some_copies.has(word) or doubting_words.has(word)
}

const doubting_words = [
  "partly", "partially", "largely", "mostly", "mainly", "nearly", "possibly", "probably", "likely",
  "apparently", "seemingly", "presumably", "reportedly", "supposedly", "perhaps", "maybe", "copies",
  "if", "whether", "not", "no", "none", "except", "save", "than", "unlike",
]

// These begin an exception to anything.
const exception_words = ["except", "save", "apart"]

// As in "lacks gathering C excepting C1". Whether "but" does depends on what follows it.
pub fn excepts_from_loss(word: Str) -> Bool { exception_words.has(word) or word == "excepting" }

// As in "nothing missing but G4" and "none lacking other than G4".
pub fn excepts_from_denied_loss(word: Str) -> Bool {
  exception_words.has(word) or word is "besides" | "but" | "other"
}

// As in "gathering G in facsimile besides G4".
pub fn excepts_from_facsimiles(word: Str) -> Bool {
  exception_words.has(word) or word is "besides" | "excepting"
}
