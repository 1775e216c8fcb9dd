// Recognises a sentence by its words, after it has been taken out of the text and put back.
import ./change { Change }
import ./divisions { Division }
import ./findings { Findings, Kind, Sentence, Warning }
import ./sentences { parts }
import ./span { Span }
import ./style { Style }
import ./words

// A jargon or passive warning. `key` is that of its words, and `word` counts up to the first.
pub data Flag { kind: Kind, key: Text, word: Size }

// A sentence's words, as `words.key` spells them, and where each starts in the document. If it
// `is_part`, it's only what comes before or after an abbreviation in one.
pub data Passage {
  key: Text,
  word_starts: List<Size>,
  // The largest division that it starts, unless it's in the middle of a paragraph.
  first_in: Division? = none,
  flags: List<Flag> = [],
  is_part: Bool = false,
}

// A long sentence's reason is about all of its words.
pub fn Passage.takes_reasons(self, kind: Kind) -> Bool { not @is_part or kind is not :long }

pub fn Passage.words(self) -> List<Str> { @key.split(' ').list() }

pub fn Passage.starts(self, division: Division) -> Bool {
  @first_in is some(largest) and largest.also_starts(division)
}

// Returns which word the warning starts at, if these words are flagged just once.
pub fn Passage.only_flagged_at(self, kind: Kind, key: Str) -> Size? {
  [only] = @flags.filter(each => each.kind == kind and each.key == key) else return none
  only.word
}

pub spec fn Passage.is_inside(self, from: Int, to: Int) -> Bool {
  every at in @word_starts { from <= at < to }
}

// `repeat` tells identical sentences apart if they're moved together. It's 0 for the first.
pub data Identity { key: Text, repeat: Size, is_part: Bool = false }

fn passage(sentence: Str, start: Size) -> Passage {
  claim result.word_starts == words.find(sentence).map(word => start + word.start)
  claim result.is_inside(start, start + sentence.size) and not result.is_part

  Passage {
    key: words.key(sentence),
    word_starts: words.find(sentence).map(word => start + word.start),
  }
}

fn flags_in(text: Str, warnings: [Warning], sentence: Span, word_spans: [Span]) -> List<Flag> {
  from = warnings.partition_point(each => each.span.start < sentence.start)
  to = warnings.partition_point(each => each.span.start < sentence.end)
  warnings[from..to].filter(each => each.kind is not :long).map(each => Flag {
    kind: each.kind,
    key: words.key(each.span.of(text)),
    word: word_spans.partition_point(word => word.start < each.span.start),
  })
}

// Returns the sentences that have all of their words inside `place`.
pub fn within(text: Str, checked: Findings, place: Span) -> List<Passage> {
  claim every each in result { each.is_inside(place.start, place.end) and not each.is_part }
  claim every sentence in checked.sentences {
    if place.start <= sentence.span.start < sentence.span.end <= place.end {
      any each in result {
        every word in words.find(sentence.span.of(text)) {
          each.word_starts.has(sentence.span.start + word.start)
        }
      }
    }
  }

  var found = List<Passage>()
  sentences = checked.sentences
  for index, sentence in sentences {
    if not sentence.span.overlaps(place) { continue }
    wording = sentence.span.of(text)
    spans = words.find(wording).map(word => word.shifted(sentence.span.start))
    if spans.all(word => place.start <= word.start and word.end <= place.end) {
      gap = Span { start: sentences.get(index - 1)?.span.end else 0, end: sentence.span.start }
      first_in = divisions.started_after(text, gap)
      flags = flags_in(text, checked.warnings, sentence.span, spans)
      found.push(Passage { ..passage(wording, sentence.span.start), first_in, flags })
    }
  }

  found
}

// Returns the parts that are inside `place`, of any sentence that's only partly there.
pub fn parts_within(text: Str, sentences: [Sentence], place: Span, house: Style) -> List<Passage> {
  claim every each in result { each.is_inside(place.start, place.end) }

  var found = List<Passage>()
  if place.start == place.end { return found }
  for sentence in sentences {
    if not sentence.span.overlaps(place) { continue }
    all = parts(sentence.span.of(text), house.abbreviations)
      .map(part => part.shifted(sentence.span.start))
    inside = all.filter(part => place.start <= part.start and part.end <= place.end)
    if inside.size == all.size { continue }
    for part in inside {
      found.push(Passage { ..passage(part.of(text), part.start), is_part: true })
    }
  }

  found
}

// Returns the whole sentences that a change adds to `text`, whose findings are `found`. Words that
// join another sentence aren't one, and nor is a typed letter, which could start anything.
pub fn inserted_by(change: Change, text: Str, found: Findings, house: Style) -> List<Passage> {
  claim every each in result {
    each.is_inside(change.removed.start, change.removed.start + change.inserted.size)
  }

  claim change.inserted.size > 0 or result.is_empty()

  if change.inserted.is_empty() or change.inserted.char_count() == 1 { return [] }

  // A pasted sentence often touches its neighbour until a space is typed.
  spaced = Change { ..change, inserted: " {change.inserted} " }
  var after: Text = text
  spaced.apply(edit after)
  place = change.inserted_span().shifted(1)
  within(after, found.after(spaced, after, house), place)
    .map(each => Passage { ..each, word_starts: each.word_starts.map(at => at - 1) })
}

pub fn except(sentences: [Passage], paired: Set<Size>) -> List<Passage> {
  claim every each in result { sentences.has(each) }

  var others = List<Passage>()
  for index, sentence in sentences {
    if not paired.has(index) { others.push(sentence) }
  }

  others
}

pub fn identify(sentences: [Passage]) -> List<Identity> {
  claim result.size == sentences.size

  var seen = Map<(Text, Bool), Size>(), identities = List<Identity>()
  for sentence in sentences {
    edit count = seen.get_or_insert((sentence.key, sentence.is_part), 0)
    identities.push(Identity { key: sentence.key, repeat: count, is_part: sentence.is_part })
    count += 1
  }

  identities
}
