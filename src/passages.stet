// Recognises a sentence by its words, after it has been taken out of the text and put back.
import ./change { Change }
import ./findings { Sentence }
import ./span { Span }
import ./style { Style }
import ./words

// A sentence's words, as `words.key` spells them, and where each starts in the document.
pub data Passage { key: Text, word_starts: List<Size> }

pub fn Passage.words(self) -> List<Str> { @key.split(' ').list() }

// `repeat` tells identical sentences apart if they're moved together. It's 0 for the first.
pub data Identity { key: Text, repeat: Size }

fn passage(sentence: Str, start: Size) -> Passage {
  Passage {
    key: words.key(sentence),
    word_starts: words.find(sentence).map(word => start + word.start),
  }
}

// Returns the sentences that have all of their words inside `place`.
pub fn within(text: Str, sentences: [Sentence], place: Span) -> List<Passage> {
  var found = List<Passage>()
  for sentence in sentences {
    if not sentence.span.overlaps(place) { continue }
    wording = sentence.span.of(text)
    spans = words.find(wording).map(word => word.shifted(sentence.span.start))
    if spans.all(word => place.start <= word.start and word.end <= place.end) {
      found.push(passage(wording, sentence.span.start))
    }
  }

  found
}

// The new text is read by itself, since a pasted sentence often touches its neighbour until a space
// is typed.
pub fn inserted_by(change: Change, house: Style) -> List<Passage> {
  findings.check(change.inserted, house).sentences.map(sentence => {
    passage(sentence.span.of(change.inserted), change.removed.start + sentence.span.start)
  })
}

pub fn except(sentences: [Passage], paired: Set<Size>) -> List<Passage> {
  var others = List<Passage>()
  for index, sentence in sentences {
    if not paired.has(index) { others.push(sentence) }
  }

  others
}

pub fn identify(sentences: [Passage]) -> List<Identity> {
  var seen = Map<Text, Size>(), identities = List<Identity>()
  for sentence in sentences {
    edit count = seen.get_or_insert(sentence.key, 0)
    identities.push(Identity { key: sentence.key, repeat: count })
    count += 1
  }

  identities
}
