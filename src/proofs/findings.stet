part of findings

spec fn Warning.is_moved(self, original: Warning, by: Int) -> Bool {
  @kind == original.kind
    and @span.start == original.span.start + by
    and @span.end == original.span.end + by
}

spec fn Sentence.is_moved(self, original: Sentence, by: Int) -> Bool {
  @length == original.length
    and @span.start == original.span.start + by
    and @span.end == original.span.end + by
}

spec fn Findings.fit_in(self, size: Int) -> Bool {
  (every each in @sentences { each.span.start < each.span.end <= size })
    and every each in @warnings { each.span.start < each.span.end <= size }
}

spec fn Findings.are_within(self, places: [Span]) -> Bool {
  (every each in @sentences {
    any place in places { place.start <= each.span.start < each.span.end <= place.end }
  })
    and every each in @warnings {
      any place in places { place.start <= each.span.start < each.span.end <= place.end }
    }
}

// What starts in `place` is what `inner` has, moved there.
spec fn Findings.has_just(self, inner: Findings, place: Span) -> Bool {
  (every original in inner.warnings {
    any each in @warnings { each.is_moved(original, place.start) }
  })
    and (every original in inner.sentences {
      any each in @sentences { each.is_moved(original, place.start) }
    })
    and (every each in @warnings {
      if place.start <= each.span.start < place.end {
        any original in inner.warnings { each.is_moved(original, place.start) }
      }
    })
    and (every each in @sentences {
      if place.start <= each.span.start < place.end {
        any original in inner.sentences { each.is_moved(original, place.start) }
      }
    })
}
