import ./item { Item }
import ./paper { PageCount }

// Lays out the items, and draws a character for each page: an item's title, + for filler and . for
// an empty page. Then it lists those that wait.
fn drawn(page_count: PageCount, items: [Details]) -> Text {
  var booklet = Booklet()
  booklet.paper.resize(page_count)
  for details in items {
    booklet.add(Item { id: details.title, kind: :feature, details }, none)
  }

  layout = lay_out(booklet)
  var picture = ""
  for content in layout.pages {
    match content {
      :item(at) => picture.add(items[at].title)
      :filler => picture.add("+")
      :empty => picture.add(".")
    }
  }

  for at, spot in layout.spots {
    if spot is :waiting(reason) { picture.add(" {items[at].title}:{reason.name}") }
  }

  picture
}

fn single(title: item.Title) -> Details { Details { title } }

fn spread(title: item.Title) -> Details { Details { title, pages: 2 } }

test "items flow in running order" {
  expect drawn(4, []) == "...."
  expect drawn(8, [single("a"), spread("B"), single("c")]) == "aBBc...."
}

test "filler goes in front of a spread that would start on the right" {
  expect drawn(8, [spread("A"), single("b"), spread("C")]) == "+AAb+CC."
}

test "what doesn't fit waits, and doesn't hold up what does" {
  expect drawn(4, [spread("A"), spread("B"), single("c"), single("d")])
    == "+AAc B:no_facing_pages d:no_room"
}
