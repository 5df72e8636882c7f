import ./item { Cover, Length, Pin }

fn feature(id: Str) -> Item {
  Item { id, kind: :feature, details: Details { title: "Untitled" } }
}

fn booklet_of(ids: [Str]) -> Booklet {
  var booklet = Booklet()
  for id in ids { booklet.add(feature(id), none) }
  booklet
}

fn Booklet.order(self) -> Text { @items.map(each => copy each.id).join("") }

test "an item is added in front of its anchor, or at the end" {
  var booklet = booklet_of(["a", "b"])
  booklet.add(feature("c"), "a")
  booklet.add(feature("d"), "b")
  booklet.add(feature("e"), none)
  expect booklet.order() == "cadbe"
}

fn moved(id: Str, anchor: Str?) -> Text {
  var booklet = booklet_of(["a", "b", "c"])
  booklet.move(id, anchor)
  booklet.order()
}

expect moved("c", "a") == "cab"
expect moved("a", "c") == "bac"
expect moved("a", none) == "bca"
expect moved("a", "b") == "abc"
expect moved("b", "b") == "abc"

test "a change that names a removed item is refused" {
  var booklet = booklet_of(["a", "b"])
  booklet.remove("b")
  expect booklet.remove("b") fails :no_such_item
  expect booklet.move("b", none) fails :no_such_item
  expect booklet.revise("b", Details { title: "New" }) fails :no_such_item
  expect booklet.move("a", "b") fails :no_such_anchor
  expect booklet.add(feature("c"), "b") fails :no_such_anchor
  expect booklet.order() == "a"
}

test "a booklet has at most 1,000 items" {
  var booklet = Booklet()
  for number in 0..1_000 { booklet.add(feature("{number}"), none) }
  expect booklet.add(feature("extra"), none) fails :too_many_items
}

test "a page is promised to only one item" {
  var booklet = booklet_of(["a", "b"])
  booklet.revise("a", Details { title: "Spread", pages: 2, pin: :page(2) })
  clashing = Details { title: "Late", pin: :page(each(2, 3)) }
  expect booklet.revise("b", clashing) fails :page_pinned(["a"])
  expect booklet.add(Item { ..feature("c"), details: clashing }, none) fails :page_pinned(["a"])

  // An item isn't in its own way, and its neighbors' pages are free.
  booklet.revise("b", Details { title: "Neighbor", pin: :page(each(1, 4)) })
  booklet.revise("a", clashing)
}

fn pinned(pin: Pin, pages: Length = 1) -> Details { Details { title: "Pinned", pages, pin } }

// The booklet has four pages, so this feature waits.
test "a long feature holds every one of its pages against other pins" {
  var booklet = booklet_of(["a", "b"])
  booklet.revise("a", pinned(:page(5), pages: 4))
  expect booklet.revise("b", pinned(:page(each(5..=8)))) fails :page_pinned(["a"])
  expect booklet.revise("b", pinned(:page(2), pages: 9)) fails :page_pinned(["a"])

  booklet.revise("b", pinned(:page(9)))
  expect booklet.revise("a", pinned(:page(5), pages: 5)) fails :page_pinned(["b"])
}

// The booklet has four pages.
test "a named pin holds the page that its cover is on, whichever pin came first" {
  (back, inside) = (pinned(:cover(:back_cover)), pinned(:cover(:inside_back_cover)))
  (one, other) = each(
    (back, back),
    (back, pinned(:page(4))),
    (back, pinned(:page(4), pages: 2)),
    (inside, inside),
    (inside, pinned(:page(3))),
    (inside, pinned(:page(1), pages: 3)),
  )

  (first, second) = each((one, other), (other, one))
  var booklet = booklet_of(["a", "b"])
  booklet.revise("a", first)
  expect booklet.revise("b", second) fails :page_pinned(["a"])
  expect booklet.add(Item { ..feature("c"), details: second }, none) fails :page_pinned(["a"])
}

test "a resize is refused only if it would bring a named pin onto another pin's page" {
  (cover, other, refused_count) = each<(Cover, Details, Int?)>(
    (:back_cover, pinned(:page(8)), 8),
    (:back_cover, pinned(:page(16)), 16),
    (:back_cover, pinned(:page(16), pages: 2), 16),
    (:back_cover, pinned(:page(5), pages: 3), none),
    (:back_cover, pinned(:cover(:inside_back_cover)), none),
    (:inside_back_cover, pinned(:page(5), pages: 3), 8),
    (:inside_back_cover, pinned(:page(511)), 512),
    (:inside_back_cover, pinned(:page(16)), none),
  )

  var booklet = booklet_of(each(["a", "b"], ["b", "a"]))
  booklet.resize(12)
  booklet.revise("a", pinned(:cover(cover)))
  booklet.revise("b", other)
  for page_count in 4..=512 by 4 {
    if refused_count == page_count {
      was = booklet.paper
      both = booklet.items.map(each => copy each.id)
      expect booklet.resize(page_count) fails :pins_would_meet(both)
      expect booklet.paper == was
    } else {
      booklet.resize(page_count)
    }
  }
}

test "a refused resize lists each item once, even one that both covers would meet" {
  var booklet = booklet_of(["a", "b", "c", "d"])
  booklet.revise("a", pinned(:cover(:back_cover)))
  booklet.revise("b", pinned(:page(6), pages: 3))
  booklet.revise("c", pinned(:page(5)))
  booklet.revise("d", pinned(:cover(:inside_back_cover)))
  expect booklet.resize(8) fails :pins_would_meet(["a", "b", "d"])
}
