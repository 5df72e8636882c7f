fn feature(id: Str) -> Item {
  Item { id, kind: :feature, details: Details { title: "Untitled" } }
}

fn booklet_of(ids: [Str]) -> Booklet {
  var booklet = Booklet()
  for id in ids { booklet.add(feature(id), none) }
  booklet
}

fn Booklet.order(self) -> Text { @items.map(each => copy each.id).join("") }

test "an item is added in front of its anchor, or at the end" {
  var booklet = booklet_of(["a", "b"])
  booklet.add(feature("c"), "a")
  booklet.add(feature("d"), "b")
  booklet.add(feature("e"), none)
  expect booklet.order() == "cadbe"
}

fn moved(id: Str, anchor: Str?) -> Text {
  var booklet = booklet_of(["a", "b", "c"])
  booklet.move(id, anchor)
  booklet.order()
}

expect moved("c", "a") == "cab"
expect moved("a", "c") == "bac"
expect moved("a", none) == "bca"
expect moved("a", "b") == "abc"
expect moved("b", "b") == "abc"

test "a change that names a removed item is refused" {
  var booklet = booklet_of(["a", "b"])
  booklet.remove("b")
  expect booklet.remove("b") fails :no_such_item
  expect booklet.move("b", none) fails :no_such_item
  expect booklet.revise("b", Details { title: "New" }) fails :no_such_item
  expect booklet.move("a", "b") fails :no_such_anchor
  expect booklet.add(feature("c"), "b") fails :no_such_anchor
  expect booklet.order() == "a"
}

test "a booklet has at most 1,000 items" {
  var booklet = Booklet()
  for number in 0..1_000 { booklet.add(feature("{number}"), none) }
  expect booklet.add(feature("extra"), none) fails :too_many_items
}

test "a page is promised to only one item" {
  var booklet = booklet_of(["a", "b"])
  booklet.revise("a", Details { title: "Spread", pages: 2, pin: 2 })
  clashing = Details { title: "Late", pin: each(2, 3) }
  expect booklet.revise("b", clashing) fails :page_pinned
  expect booklet.add(Item { ..feature("c"), details: clashing }, none) fails :page_pinned

  // An item isn't in its own way, and its neighbors' pages are free.
  booklet.revise("b", Details { title: "Neighbor", pin: each(1, 4) })
  booklet.revise("a", clashing)
}

// The booklet has four pages, so this feature waits.
test "a long feature holds every one of its pages against other pins" {
  var booklet = booklet_of(["a", "b"])
  booklet.revise("a", Details { title: "Long", pages: 4, pin: 5 })
  expect booklet.revise("b", Details { title: "Inside", pin: each(5..=8) }) fails :page_pinned
  expect booklet.revise("b", Details { title: "Around", pages: 9, pin: 2 }) fails :page_pinned

  booklet.revise("b", Details { title: "Neighbor", pin: 9 })
  expect booklet.revise("a", Details { title: "Longer", pages: 5, pin: 5 }) fails :page_pinned
}
