// Lists of cross bins, as replies show them: a page at a time, and by their bins' names.
import json { Json }
import server/http
import ./cover { Group }
import ./cross

type PageSize = Int where 1 <= it <= 1_000

// `after` is the last page's `next`.
pub data Paging is http.Query { after: Size? = none, limit: PageSize = 100 }
pub data BinPage<T> { items: List<T>, next: Int? }
pub BinPage<T: Json> is Json

// `numbers` are those of some cross bins, in order.
pub fn Paging.page<T: Owned>(self, numbers: [Int], view: fn(Int) -> T) -> BinPage<T> {
  rest = numbers[numbers.partition_point(number => @after is some(last) and number <= last)..]
  shown = rest.first_items(@limit)
  BinPage {
    items: shown.map(number => view(number)),
    next: if rest.size > shown.size { shown.last() } else { none },
  }
}

// Returns the name of each signal's bin in a cross bin, by the signal's name.
pub fn bins_in(group: Group, number: Int) -> Map<Text, Text> {
  require 0 <= number < group.cross_kinds.size

  var names = Map<Text, Text>()
  for at, pick in cross.picks(group.signals, number) {
    names[group.signals[at].name] = group.signals[at].bins[pick].name
  }

  names
}
