// Remembers where removed candidates stood, so that they can be put back in any order.

// `place` is the position that the row would have if nobody had been removed from its list.
pub data Gap { list_id: Int, place: Size }

// Why a gap no longer says where its row belongs.
pub type Upset = reordered | list_removed

pub type Gaps { open: List<Gap> = [], upsets: Map<Gap, Upset> = Map() }

pub fn Gaps.new() -> Gaps { Gaps {} }

// `position` is where the row stands now.
pub fn Gaps.leave(edit self, list_id: Int, position: Size) -> Gap {
  var place = position
  for taken in @places_on(list_id).sorted() {
    if taken <= place { place += 1 }
  }

  gap = Gap { list_id, place }
  @open.push(gap)
  gap
}

pub fn Gaps.position_of(self, gap: Gap) -> Size {
  gap.place - @places_on(gap.list_id).count(place => place < gap.place)
}

pub fn Gaps.fill(edit self, gap: Gap) { @open.retain(other => other != gap) }

// The list's gaps stay open, so that no later one is taken for one of them.
pub fn Gaps.upset(edit self, list_id: Int, upset: Upset) {
  for gap in @open {
    if gap.list_id == list_id { @upsets[gap] = upset }
  }
}

pub fn Gaps.upset_of(self, gap: Gap) -> Upset? { @upsets.get(gap) }

fn Gaps.places_on(self, list_id: Int) -> List<Size> {
  @open.filter(gap => gap.list_id == list_id).map(gap => gap.place)
}
