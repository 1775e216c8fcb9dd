// Finds likely passive verbs: a form of "be", perhaps some adverbs, and then a past participle.
import ./span { Span }
import ./style { Style }
import ./words

const forms_of_be = word_set("""
  am are be been being is was were aren't isn't wasn't weren't i'm they're we're you're
  """)

// Apart from those that end in -ly.
const adverbs = word_set("""
  all already also always both either ever first just later never not now often sometimes soon
  still then therefore well yet
  """)

const pronouns = word_set("he i it she they we you")

const irregular_participles = word_set("""
  beaten begun bent bitten blown born borne bought bound broadcast broken brought built burnt
  caught chosen cut dealt done drawn driven drunk dug eaten fed felt flown forbidden forecast
  forgiven forgotten fought found frozen given grown heard held hidden hit hung hurt kept known
  laid learnt led left lent let lit lost made meant met mislaid misunderstood overcome overheard
  overpaid overseen overtaken overwritten paid prepaid put read rebuilt repaid reset rewritten
  ridden run said seen sent set shaken shot shown shut sold sought spelt spent split spoken spread
  stolen struck sung sworn taken taught thought thrown told torn underpaid understood undertaken
  undone upheld withdrawn withheld woken won worn written
  """)

// These end in -ed, but aren't participles.
const lookalikes = word_set("""
  bed breed deed exceed feed greed hatred hundred indeed naked need proceed red sacred seed speed
  succeed unchanged unexpected unlimited weed wicked
  """)

fn word_set(listed: Str) -> Set<Text> { Set.of(listed.words().map(word => "{word}")) }

pub fn find(sentence: Str, word_spans: [Span], house: Style) -> List<Span> {
  proved require span.are_in_order(word_spans, sentence.size)
  claim every verb in result {
    verb.start < verb.end <= sentence.size and any word in word_spans { word.start == verb.start }
  }

  var found = List<Span>(), start: Size? = none, previous_end = 0
  for place in word_spans {
    word = words.fold(place.of(sentence))
    if not is_plain_gap(sentence[previous_end..place.start]) { start = none }
    previous_end = place.end

    if forms_of_be.has(word) {
      start = place.start
    } else if start is some(verb_start) and is_participle(word, house) {
      found.push(Span { start: verb_start, end: place.end })
      start = none
    } else if not can_come_between(word, sentence) {
      start = none
    }
  }

  found
}

// Punctuation breaks a verb up, but Markdown's marks for emphasis don't.
fn is_plain_gap(gap: Str) -> Bool { gap.chars.all(char => char.is_space() or char is '*' | '_') }

// A question puts its subject there, as in "Were you told?".
fn can_come_between(word: Str, sentence: Str) -> Bool {
  word.ends_with("ly") or adverbs.has(word) or (sentence.ends_with("?") and pronouns.has(word))
}

fn is_participle(word: Str, house: Style) -> Bool {
  if house.not_passive.has(word) { return false }
  house.participles.has(word)
    or irregular_participles.has(word)
    or (word.ends_with("ed") and not lookalikes.has(word))
}
