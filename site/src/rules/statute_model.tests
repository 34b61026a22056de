// A slow second reading of § 15 WO, which follows its sentences one seat at a time and shares no
// code with the count. Wherever quotients are equal it tries every choice, even a harmless one, and
// it returns every council that could come out.

// Each of `women` says whether the candidate in that place is one.
pub data ModelList { votes: Int, women: List<Bool> }

data Held { list: Int, place: Int, divisor: Int }

// Every divisor up to 10 goes into this, so the model can compare whole numbers.
const scale = 2520

pub fn possible_councils(lists: [ModelList], seats: Int, minimum: Int) -> List<Text> {
  councils = allocations(lists, seats).flat_map(held => with_minimum(lists, held, minimum))
  distinct(councils.map(held => {
    held.map(it => "{Char(u8('A' + it.list))}{it.place + 1}").sorted().join(" ")
  }))
}

pub fn distinct(texts: [Text]) -> List<Text> {
  var sorted = texts.sorted()
  sorted.dedup()
  sorted
}

fn size_of(lists: [ModelList], held: Held) -> Int { lists[held.list].votes * scale / held.divisor }

fn is_woman(lists: [ModelList], held: Held) -> Bool { lists[held.list].women[held.place] }

fn highest(lists: [ModelList], options: [Held]) -> List<Held> {
  top = options.map(it => size_of(lists, it)).max()
  options.filter(it => size_of(lists, it) == top and top != 0)
}

// Paragraphs 1 to 4.
fn allocations(lists: [ModelList], seats: Int) -> List<List<Held>> {
  if seats == 0 { return [[]] }
  var found = List<List<Held>>()
  for held in allocations(lists, seats - 1) {
    var options = List<Held>()
    for list, entry in lists {
      place = held.count(it => it.list == list)
      if place < entry.women.size { options.push(Held { list, place, divisor: place + 1 }) }
    }

    winners = highest(lists, options)
    if winners.is_empty() { found.push_unique(held) }
    for winner in winners {
      found.push_unique((held + [winner]).sorted_by(it => (it.list, it.place)))
    }
  }

  found
}

fn unelected_woman(lists: [ModelList], held: [Held], list: Int) -> Int? {
  for place, is_female in lists[list].women {
    if is_female and not held.any(it => it.list == list and it.place == place) { return place }
  }

  none
}

// Paragraph 5.
fn with_minimum(lists: [ModelList], held: List<Held>, minimum: Int) -> List<List<Held>> {
  men = held.filter(it => not is_woman(lists, it))
  if held.size - men.size >= minimum or men.is_empty() { return [held] }

  lowest = men.map(it => size_of(lists, it)).min()
  var found = List<List<Held>>()
  for man in men.filter(it => size_of(lists, it) == lowest) {
    women = successors(lists, held, man)
    if women.is_empty() { found.push(held) }
    for woman in women {
      found.extend(with_minimum(lists, held.filter(it => it != man) + [woman], minimum))
    }
  }

  found
}

fn successors(lists: [ModelList], held: [Held], man: Held) -> List<Held> {
  if unelected_woman(lists, held, man.list) is some(place) { return [Held { ..man, place }] }

  var options = List<Held>()
  for list in 0..lists.size {
    place = unelected_woman(lists, held, list) else continue
    last_used = held.filter(it => it.list == list).map(it => it.divisor).max() else 0
    options.push(Held { list, place, divisor: last_used + 1 })
  }

  highest(lists, options)
}
