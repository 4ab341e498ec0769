// What readers are told.
part of board

// Sorted, so that the answer doesn't depend on which feed was quickest.
pub fn Board.active_on(self, route: Str) -> List<Text> {
  claim every text: Text { result.has(text) == @standing(route, text).is_active }
  claim every text in result { result.count_of(text) == 1 }

  known = @routes.get(route) else return []
  var texts = List<Text>()
  for id, _ in known.active {
    invariant every text: Text {
      texts.count_of(text)
        == if @texts.id_of(text) is some(done) and known.active.has(done) and not _rest.has(done) {
          1
        } else {
          0
        }
    }

    prove known.standing(id).is_active
    prove @texts.has(id) and @texts.id_of(@texts.text_of(id)) == id
    texts.push(@texts.text_of(id))
  }

  texts.sort()
  texts
}

// What a reader may be told at that time. It's none if `end_due` has to come first.
pub fn Board.answer(self, route: Str, now: Date) -> List<Text>? {
  claim (result is none) == any text: Text { @standing(route, text).is_due(now, @stale_after) }
  claim if result is some(texts) {
    (every text: Text { texts.has(text) == @standing(route, text).is_active })
      and every text in texts { texts.count_of(text) == 1 }
  }

  if @routes.get(route) is some(known) and known.has_due(now, @stale_after) {
    prove every id: TextId {
      if known.standing(id).is_active {
        @texts.has(id) and @standing(route, @texts.text_of(id)) == known.standing(id)
      }
    }

    return none
  }

  @active_on(route)
}
