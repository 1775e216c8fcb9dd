// What's offered for each form of a phrase, in a whole document.
import ./document { Document }
import ./helpers { built_in, marks, odd_style, styled }
import ./style
import ./verbs { Form }

// Lists each jargon warning's words, and what's offered for them.
fn offers(draft: Document) -> Text {
  draft.found.warnings
    .filter(each => each.kind is :jargon)
    .map(each => "{each.span.of(draft.text)}: {draft.suggestions(each).join(", ")}")
    .join("|")
}

test "each suggestion takes the form of the flagged word" {
  (text, expected) = each(
    ("We are commencing checks.", "commencing: starting, beginning"),
    ("She submitted an application.", "submitted an application: applied"),
    ("He resides here and utilises it.", "resides: lives|utilises: uses"),
    ("We ascertained the facts.", "ascertained: found out"),
    ("Work commenced in May.", "commenced: started, began, begun"),
    ("We facilitated it.", "facilitated: helped, ran, run"),
    ("We commence it.", "commence: start, begin"),
    ("The purchasing price rose.", "purchasing price: "),
  )
  expect offers(built_in(text)) == expected
}

test "a word that ends a passive is only the participle, even once the passive is dismissed" {
  var draft = built_in("Work was commenced in May.")
  expect marks(draft) == "was commenced|commenced"
  if each(true, false) { draft.dismiss(draft.found.warnings[0], "legal") }
  expect offers(draft) == "commenced: started, begun"
}

test "a passive reaches its own last word across other jargon, and reaches no other" {
  expect offers(built_in("It was subsequently commenced, and we commenced. They commenced."))
    == "subsequently: later, then|commenced: started, begun{"|commenced: started, began, begun".repeat(2)}"
}

test "a form can be spelled as the plain one is, and a phrase that's listed outright wins" {
  (text, expected) = each(
    ("We put forward a plan.", "put forward: suggest, suggested, table"),
    ("It was put forward.", "put forward: suggested"),
    ("We obtained it.", "obtained: received"),
    ("It was obtained.", "obtained: received"),
    ("Obtaining it", "Obtaining: getting"),
  )
  expect offers(styled(text, odd_style)) == expected
}

test "of two phrases that share a form, the first wins, whichever verb is first" {
  verbs = "[verbs]\nax, axes, axing, axed\naxe, axes, axeing, axed\ncut, cuts, cutting, cut"
  expect offers(styled("It axes jobs.", "{verbs}\n[phrases]\naxe = cut\nax")) == "axes: cuts"
  expect offers(styled("It axes jobs.", "{verbs}\n[phrases]\nax\naxe = cut")) == "axes: "
}

test "in the built-in style, every verb that's jargon has a suggestion in every form" {
  verb = each(
    "ascertain",
    "assist",
    "cease",
    "commence",
    "endeavour",
    "facilitate",
    "notify",
    "obtain",
    "purchase",
    "reside",
    "submit",
    "submit an application",
    "terminate",
    "utilise",
  )
  house = style.built_in()
  for form in Form.all {
    phrase = house.verbs.in_form(verb, form) else panic("{verb} isn't listed")
    expect house.simpler_than(phrase).size >= house.simpler_than(verb).size >= 1
  }
}

// There are so few words that forms and phrases often clash. Those in -ed can end a passive.
type Word = go | goes | led | fed | shed

// It's a word, which "on" may follow.
data Wording { first: Word, has_on: Bool }

fn Wording.text(self) -> Text {
  if @has_on { "{@first.name} on" } else { @first.name }
}

data Listing { phrase: Wording, simpler: List<Wording> }

// This works out what's offered from the rules' own words, with no index.
type SlowStyle { listings: List<Listing> = [], verbs: List<[Word; 5]> = [] }

fn SlowStyle.file(self) -> Text {
  phrases = @listings.map(each => {
    simpler = each.simpler.map(wording => wording.text()).join(" | ")
    "{each.phrase.text()}{if simpler.is_empty() { "" } else { " = " }}{simpler}"
  })

  verbs = @verbs.map(verb => verb.map(word => word.name).join(", "))
  "[phrases]\n{phrases.join("\n")}\n[verbs]\n{verbs.join("\n")}"
}

// The forms are numbered as a verb's line has them.
fn SlowStyle.put_in(self, wording: Wording, form: Size) -> Wording? {
  if form == 0 { return wording }
  Wording { ..wording, first: (try @verbs.first_where(verb => verb[0] == wording.first))[form] }
}

// Returns none if the words aren't jargon.
fn SlowStyle.offers(self, typed: Wording, ends_passive: Bool) -> Text? {
  all_forms = [0, 1, 2, 3, 4]
  listing = try (@listings.first_where(each => each.phrase == typed)
    else @listings.first_where(each => all_forms.any(form => @put_in(each.phrase, form) == typed)))
  is_only_participle = ends_passive and @put_in(listing.phrase, 4) == typed
  var offered = List<Text>()
  for suggestion in listing.simpler {
    for form in all_forms {
      if @put_in(listing.phrase, form) != typed or (is_only_participle and form != 4) { continue }
      if @put_in(suggestion, form) is some(result) { _ = offered.push_unique(result.text()) }
    }
  }

  "{typed.text()}: {offered.join(", ")}"
}

test "any style marks and offers just what a slow reading of it does" (
  listings: List<Listing>,
  verbs: List<[Word; 5]>,
) {
  var model = SlowStyle {}
  for listing in listings {
    if model.listings.all(each => each.phrase != listing.phrase) { model.listings.push(listing) }
  }

  for verb in verbs {
    if model.verbs.all(each => each[0] != verb[0]) { model.verbs.push(verb) }
  }

  house = Frozen.of(style.parse(model.file()))
  for first in Word.all {
    for lead in ["It", "It was"] {
      ends_passive = lead == "It was" and first.name.ends_with("ed")
      expected = model.offers(Wording { first, has_on: true }, ends_passive)
        else model.offers(Wording { first, has_on: false }, ends_passive)
        else ""
      expect offers(Document.new("{lead} {first.name} on, not “{first.name} on”.", house))
        == expected
    }
  }
}
