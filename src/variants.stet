// Folds the simple variants of an English word together: its accents, possessive, plural, -ed and
// -ing. The rules follow the first and last steps of Porter's stemmer. They leave -ly, -er and the
// like alone, since those change the meaning too often, as in "hardly" and "lovely".
import unicode

// Returns a key that a word shares with its variants. It needn't be a word itself. A hyphen becomes
// a space, so that "page-turner" has the key of the phrase "page turner". keys.stet has the rules
// for a term's key.
pub fn key(spelling: Str) -> Text {
  without_accents(spelling).split('-').map(part => stem(part.trim_suffix("'s"))).join(" ")
}

// Only Latin letters lose their marks, since in other scripts a mark often makes another word.
fn without_accents(word: Str) -> Text {
  if word.is_ascii() { return word }
  var plain = "", follows_latin = false
  for c in unicode.nfd(word).chars {
    if follows_latin and unicode.category(c) == :nonspacing_mark { continue }
    plain.push_char(c)
    follows_latin = c is 'a'..='z'
  }

  plain
}

fn stem(word: Str) -> Text {
  if not word.is_ascii() or is_own_stem(word) { return word }
  one = singular(word)
  if is_own_stem(one) { return one }
  with_neutral_ending(without_verb_ending(one))
}

// The rules would mistake each of these for a variant of another word.
table is_own_stem(word: Str) -> Bool {
  "news" or "series" or "species" or "bias" or "alias" or "atlas" or "canvas" or "lens" => true
  "finale" or "heroine" or "humane" or "locale" or "morale" or "rationale" or "suite" => true
  "evening" or "herring" or "earring" or "wicked" or "rugged" or "setting" => true

  // Its stem would be "not", which marks a key as negated (keys.stet). "Notting Hill" would then
  // count for "not a hill".
  "notting" => true
  else      => false
}

table irregular_singular(word: Str) -> Str? {
  "children" => "child"
  "men"      => "man"
  "women"    => "woman"
  "wives"    => "wife"
  "thieves"  => "thief"
  "shelves"  => "shelf"
  else       => none
}

// This leaves the e of -es, which `with_neutral_ending` drops.
fn singular(word: Str) -> Str {
  if irregular_singular(word) is some(one) { return one }
  if word.size <= 3 or ["ss", "us", "is"].any(ending => word.ends_with(ending)) { return word }
  word.trim_suffix("s")
}

fn without_verb_ending(word: Str) -> Text {
  // "agreed" has an ending, but "need" doesn't.
  if word.strip_suffix("eed") is some(start) {
    return if syllables(start) > 0 { "{start}ee" } else { word }
  }

  rest = word.strip_suffix("ed") else word.strip_suffix("ing") else return word
  if rest.is_empty() or not has_vowel(rest) { return word }  // "thing", "shed"

  // "exceed" can't be told from "agreed", so "exceeded" has to lose as much as it does.
  if rest.ends_with("eed") { return without_verb_ending(rest) }

  if rest.size == 2 and rest is not "be" | "do" | "go" {
    if word.ends_with("ying") and not is_vowel(rest, 0) { return "{rest[..1]}ie" }  // "dying"
    return "{rest}e"  // "died", "awed"
  }

  if has_doubled_end(rest) { return rest[..rest.size - 1] }  // "dragged"
  if is_short_syllable(rest) { "{rest}e" } else { rest }     // "hoping"
}

// Respells the endings that a suffix changes, so that "story" meets "stories", "bore" meets
// "boring" and "travel" meets "travelled".
fn with_neutral_ending(word: Str) -> Text {
  if word.strip_suffix("y") is some(rest) and rest.size >= 2 { return "{rest}i" }
  if word.strip_suffix("e") is some(rest) and rest.size >= 3 and not is_short_syllable(rest) {
    return rest
  }

  if word.ends_with("ll") and syllables(word) > 1 { word[..word.size - 1] } else { word }
}

// A y is a vowel unless it starts the word or follows one.
fn is_vowel(word: Str, at: Int) -> Bool {
  "aeiou".has(word[at]) or (word[at] == 'y' and at > 0 and not "aeiou".has(word[at - 1]))
}

fn has_vowel(word: Str) -> Bool { syllables(word) > 0 or is_vowel(word, word.size - 1) }

// Counts the syllables that end in a consonant.
fn syllables(word: Str) -> Int {
  var count = 0
  for at in 1..word.size {
    if is_vowel(word, at - 1) and not is_vowel(word, at) { count += 1 }
  }

  count
}

// After one short syllable, a final e makes another word, as in "plan" and "plane".
fn is_short_syllable(word: Str) -> Bool {
  last = word.size - 1
  syllables(word) == 1
    and is_vowel(word, last - 1)
    and not is_vowel(word, last)
    and not "wxy".has(word[last])
    and (last == 1 or not is_vowel(word, last - 2))
}

fn has_doubled_end(word: Str) -> Bool {
  last = word.size - 1
  word.size > 3 and word[last] == word[last - 1] and "bdgmnprt".has(word[last])
}
