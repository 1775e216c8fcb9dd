// The house style, and the file that it's read from. house-style.txt shows the format.
import unicode
import ./articles { Article, Articles }
import ./verbs { Form, Verbs }
import ./words

pub type WordLimit = Int where it >= 1

const usual_limit = 25
const built_in_file: [u8] = embed "../house-style.txt"

// `listed` is the phrase as the style lists it, and `simpler` has its suggestions.
data Entry { listed: Text, simpler: List<Text> }

pub type Style {
  pub readonly max_words: WordLimit = usual_limit,
  // Each ends in a full stop.
  pub readonly abbreviations: List<Text> = [],
  pub readonly participles: Set<Text> = Set(),
  pub readonly not_passive: Set<Text> = Set(),
  pub readonly verbs: Verbs = Verbs.new(),
  pub readonly articles: Articles = Articles.new(),
  // These hold each phrase, in each of its forms, as `phrase_key` spells it.
  entry_by_phrase: Map<Text, Entry> = Map(),
  phrases_by_first_word: Map<Text, List<Text>> = Map(),
}
  claim every phrase, _ in @entry_by_phrase { phrase.size > 0 }

  // The index has every phrase under its first word, and nothing else.
  claim every phrase, _ in @entry_by_phrase {
    @phrases_by_first_word.get(first_word(phrase)) is some(listed) and listed.has(phrase)
  }

  claim every _, listed in @phrases_by_first_word {
    every phrase in listed { @entry_by_phrase.has(phrase) }
  }

table Section   | heading: Str {
  sentences     | "[sentences]"
  abbreviations | "[abbreviations]"
  phrases       | "[phrases]"
  verbs         | "[verbs]"
  articles      | "[articles]"
  participles   | "[participles]"
  not_passive   | "[not passive]"
}

pub table Problem  | message: Str {
  no_section       | "expected a heading such as [phrases] before this line"
  unknown_section  | "expected [sentences], [abbreviations], [phrases], [verbs], [articles], [participles] or [not passive]"
  bad_limit        | "expected `max words = N`, where N is 1 or more"
  bad_abbreviation | "expected one abbreviation, such as e.g."
  bad_phrase       | "a phrase has to start with a letter or a digit"
  repeated_phrase  | "this phrase is already listed"
  blank_suggestion | "a suggestion can't be blank"
  bad_verb         | "expected four or five forms of one word each, such as get, gets, getting, got"
  repeated_verb    | "this verb is already listed"
  bad_article      | "expected `a` or `an` and then the start of a word, such as `an hour`"
  repeated_start   | "this start is already listed"
  not_one_word     | "expected one word"
}

pub data BadLine { number: Int, problem: Problem }

pub fn parse(text: Str) -> Style {
  var style = Style {}, section: Section? = none
  for index, whole_line in text.trim_prefix("\u{feff}").lines() {
    line = unicode.trim(whole_line)
    if line.is_empty() or line.starts_with("#") { continue }
    {
      if line.starts_with("[") {
        section = section_headed(line)
      } else {
        style.add(section else fail Problem.no_section, line)
      }
    } catch problem {
      fail BadLine { number: index + 1, problem }
    }
  }

  // The verbs may have come after their phrases.
  style.add_forms()
  style
}

pub fn built_in() -> Style {
  parse(built_in_file.utf8_lossy()) catch _ { panic("house-style.txt has a mistake") }
}

fn section_headed(line: Str) -> Section {
  Section.all.first_where(each => each.heading == line.lower_ascii())
    else fail Problem.unknown_section
}

fn Style.add(edit self, section: Section, line: Str) {
  match section {
    :sentences => @max_words = parse_limit(line) else fail Problem.bad_limit
    :abbreviations => @add_abbreviation(line)
    :phrases => @add_phrase(line)
    :verbs => @add_verb(line)
    :articles => @add_article(line)
    :participles => _ = @participles.add(one_word(line))
    :not_passive => _ = @not_passive.add(one_word(line))
  }
}

fn parse_limit(line: Str) -> WordLimit? {
  (name, value) = line.cut('=')
  if phrase_key(name) != "max words" { return none }
  WordLimit.of(try (try value).trim().to_int())
}

fn one_word(line: Str) -> Text {
  if not is_one_word(line) { fail Problem.not_one_word }
  words.fold(line)
}

fn is_one_word(text: Str) -> Bool { words.find(text) is [only] and only.of(text) == text }

fn Style.add_abbreviation(edit self, line: Str) {
  if line.has(',') or not starts_with_word(line) { fail Problem.bad_abbreviation }

  // Every stop in "op. cit." is protected, so "op." is listed too.
  var listed = ""
  for part in words.on_one_line(line).replace("’", "'").trim_suffix(".").split_text(". ") {
    listed.add("{part}.")
    @abbreviations.push(listed)
    listed.add(" ")
  }
}

fn Style.add_phrase(edit self, line: Str) {
  (wording, suggestions) = line.cut('=')
  phrase = phrase_key(wording)
  if not starts_with_word(phrase) { fail Problem.bad_phrase }
  if @entry_by_phrase.has(phrase) { fail Problem.repeated_phrase }

  simpler = if suggestions is some(listed) {
    listed.split('|').map(each => words.on_one_line(each))
  } else {
    List<Text>()
  }

  if simpler.any(each => each.is_empty()) { fail Problem.blank_suggestion }

  @mark(phrase, Entry { listed: phrase, simpler })
}

fn Style.mark(edit self, phrase: Str, take entry: Entry) {
  require phrase.size > 0
  claim identical(@verbs, old @verbs) and @entry_by_phrase.get(phrase) == old entry
  claim every other: Text {
    other == phrase or @entry_by_phrase.get(other) == (old @entry_by_phrase).get(other)
  }

  @entry_by_phrase[phrase] = entry
  @phrases_by_first_word.get_or_insert(first_word(phrase), []).push(phrase)
}

// A form gives way to a phrase that's listed outright, or to an earlier phrase's form.
fn Style.add_forms(edit self) {
  spec outright = old @entry_by_phrase
  claim identical(@verbs, old @verbs)
  claim every listed, entry in outright { @entry_by_phrase.get(listed) == entry }

  // Every form of every listed phrase is marked.
  claim every listed, _ in outright { @has_forms_of(listed) }

  // Nothing else is, and a form has its own phrase's suggestions.
  claim every phrase, entry in @entry_by_phrase {
    outright.has(phrase) or any listed, original in outright {
      entry == original and is_form_of(@verbs, phrase, listed)
    }
  }

  entries = copy @entry_by_phrase
  for listed, entry in entries {
    invariant every done, _ in outright { _rest.has(done) or @has_forms_of(done) }
    invariant every phrase, each in @entry_by_phrase {
      outright.has(phrase) or any source, original in outright {
        each == original and is_form_of(@verbs, phrase, source)
      }
    }

    @add_forms_of(listed, entry)
  }
}

fn Style.add_forms_of(edit self, listed: Str, entry: Entry) {
  claim identical(@verbs, old @verbs) and @has_forms_of(listed)
  claim every phrase, each in old @entry_by_phrase { @entry_by_phrase.get(phrase) == each }
  claim every phrase, each in @entry_by_phrase {
    (old @entry_by_phrase).has(phrase) or (each == entry and is_form_of(@verbs, phrase, listed))
  }

  forms = Form.all.filter_map(form => phrase_in(@verbs, listed, form))
  for done, phrase in forms {
    invariant every earlier in forms[..done] { @entry_by_phrase.has(earlier) }
    invariant every other, each in old @entry_by_phrase { @entry_by_phrase.get(other) == each }
    invariant every other, each in @entry_by_phrase {
      (old @entry_by_phrase).has(other) or (each == entry and forms.has(other))
    }

    if not @entry_by_phrase.has(phrase) { @mark(phrase, entry) }
  }
}

spec fn Style.has_forms_of(self, listed: Str) -> Bool {
  every form in Form.all {
    phrase_in(@verbs, listed, form) returns _
      and if phrase_in(@verbs, listed, form) is some(phrase) { @entry_by_phrase.has(phrase) }
  }
}

spec fn is_form_of(known: Verbs, phrase: Str, listed: Str) -> Bool {
  any form in Form.all {
    phrase_in(known, listed, form) returns _ and phrase_in(known, listed, form) == phrase
  }
}

fn phrase_in(known: Verbs, listed: Str, form: Form) -> Text? {
  words.fold(try known.in_form(listed, form))
}

fn Style.add_verb(edit self, line: Str) {
  forms = line.split(',').map(each => "{unicode.trim(each)}")
  if not 4 <= forms.size <= 5 or not forms.all(form => is_one_word(form)) { fail Problem.bad_verb }

  // If no participle is given, it's the past form.
  if not @verbs.add([forms[0], forms[1], forms[2], forms[3], forms[forms.size - 1]]) {
    fail Problem.repeated_verb
  }
}

fn Style.add_article(edit self, line: Str) {
  [name, start] = unicode.words(line).list() else fail Problem.bad_article
  article = Article.from_name(name.lower_ascii()) else fail Problem.bad_article

  // A start needn't be a word by itself, as "one-" isn't, so long as a word can go on from it.
  if not is_one_word("{start}0") { fail Problem.bad_article }
  if not @articles.add(start, article) { fail Problem.repeated_start }
}

pub fn first_word(phrase: Str) -> Text { words.find(phrase)[0].of(phrase) }

fn starts_with_word(text: Str) -> Bool {
  words.char_at(text, 0) is some(first) and words.is_word_char(first)
}

fn phrase_key(wording: Str) -> Text { words.fold(words.on_one_line(wording)) }

// These are the listed phrases, and their other forms.
pub spec fn Style.phrases(self) -> [Text] { @entry_by_phrase.keys() }

// The word and the phrases are in lower case, and the phrases have single spaces.
pub fn Style.phrases_starting_with(self, word: Str) -> [Text] {
  claim every phrase in result { @phrases().has(phrase) }
  claim every phrase in @phrases() { first_word(phrase) != word or result.has(phrase) }

  @phrases_by_first_word.get(word) else []
}

// Returns the suggestions in each form that the wording could be. If its first word `ends_passive`
// and could be the participle, that's its only form.
pub fn Style.simpler_than(self, wording: Str, ends_passive: Bool = false) -> List<Text> {
  // What's offered is one of the phrase's own suggestions, in a form that the wording has.
  claim every offered in result {
    @entry_by_phrase.get(phrase_key(wording)) is some(entry) and any suggestion in entry.simpler {
      any form in Form.all {
        @verbs.in_form(suggestion, form) == offered
          and phrase_in(@verbs, entry.listed, form) == phrase_key(wording)
          and (form is :participle
            or not ends_passive
            or phrase_in(@verbs, entry.listed, :participle) != phrase_key(wording))
      }
    }
  }

  // None of those is left out.
  claim if @entry_by_phrase.get(phrase_key(wording)) is some(entry) {
    every suggestion in entry.simpler {
      every form in Form.all {
        if phrase_in(@verbs, entry.listed, form) == phrase_key(wording)
            and (form is :participle
              or not ends_passive
              or phrase_in(@verbs, entry.listed, :participle) != phrase_key(wording))
            and @verbs.in_form(suggestion, form) is some(offered) {
          result.has(offered)
        }
      }
    }
  }

  // Nothing is offered twice.
  claim every i in 0..result.size {
    every j in 0..i { result[i] != result[j] }
  }

  phrase = phrase_key(wording)
  entry = @entry_by_phrase.get(phrase) else return []
  var forms = Form.all.filter(form => phrase_in(@verbs, entry.listed, form) == phrase)
  if ends_passive and forms.has(:participle) { forms = [:participle] }
  @verbs.in_forms(entry.simpler, forms)
}
