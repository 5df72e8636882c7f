import ./item { Item }
import ./paper { PageCount }

// Lays out the items, and draws a character for each page: an item's title, + for filler and . for
// an empty page. Then it lists those that wait.
fn drawn(page_count: PageCount, items: [Details], color_sides_with: [Page] = []) -> Text {
  var booklet = Booklet()
  booklet.resize(page_count)
  for page in color_sides_with { booklet.set_color(booklet.paper.side_with(page), true) }
  for details in items {
    booklet.add(Item { id: details.title, kind: :feature, details }, none)
  }

  layout = lay_out(booklet)
  var picture = ""
  for content in layout.pages {
    match content {
      :item(at) => picture.add(items[at].title)
      :filler => picture.add("+")
      :empty => picture.add(".")
    }
  }

  for at, spot in layout.spots {
    if spot.outcome is :waiting(reason) { picture.add(" {items[at].title}:{reason.name}") }
    if spot.short_by is some(count) { picture.add("({count})") }
  }

  picture
}

fn single(title: item.Title) -> Details { Details { title } }

fn spread(title: item.Title) -> Details { Details { title, pages: 2 } }

test "items flow in running order" {
  expect drawn(4, []) == "...."
  expect drawn(8, [single("a"), spread("B"), single("c")]) == "aBBc...."
}

test "filler goes in front of a spread that would start on the right" {
  expect drawn(8, [spread("A"), single("b"), spread("C")]) == "+AAb+CC."
}

test "what doesn't fit waits, and doesn't hold up what does" {
  expect drawn(4, [spread("A"), spread("B"), single("c"), single("d")])
    == "+AAc B:no_facing_pages d:no_room"
}

fn Details.pinned_to(self, pin: Page) -> Details { Details { ..self, pin: :page(pin) } }

test "items flow around pins, wherever those are in the running order" {
  expect drawn(8, [
    single("a"),
    single("b"),
    single("x").pinned_to(1),
    spread("Y").pinned_to(4),
    single("c"),
    single("d"),
  ]) == "xabYYcd."
}

test "a spread isn't split by a pin" {
  expect drawn(8, [single("a"), spread("B"), single("c"), single("x").pinned_to(3)]) == "a+xBBc.."
}

test "the pages that a spread passes over go to the items that would wait, except the cover" {
  pins = [single("x").pinned_to(3), single("y").pinned_to(5)]
  singles = [single("a"), single("b"), single("c"), single("d")]
  expect drawn(8, pins + [spread("S")] + singles) == "+bxcySSa d:no_room"
}

test "a pin displaces the last item" {
  expect drawn(4, [single("a"), single("b"), single("c"), single("d"), single("x").pinned_to(2)])
    == "axbc d:no_room"
}

test "an item that's pinned past the end waits, and isn't put elsewhere" {
  expect drawn(4, [single("x").pinned_to(6), spread("Y").pinned_to(4), single("a")])
    == "a... x:pin_past_end Y:pin_past_end"
}

fn Details.in_color(self) -> Details { Details { ..self, color: true } }

test "a color item moves on to a color page, and the rest flow around it" {
  items = [single("a"), single("x").in_color(), single("b"), single("c"), single("d")]
  expect drawn(8, items, color_sides_with: [2]) == "axbcd..."
  expect drawn(8, items, color_sides_with: [4]) == "abcxd..."
  expect drawn(8, items, color_sides_with: [1]) == "abcd...x"
  expect drawn(8, items) == "abcd.... x:no_color_pages"
}

test "a color spread needs color on both of its pages" {
  items = [spread("X").in_color()]
  expect drawn(8, items, color_sides_with: [2]) == "........ X:no_color_pages"
  expect drawn(8, items, color_sides_with: [2, 3]) == "+XX....."
  expect drawn(8, items, color_sides_with: [4]) == "...XX..."
}

test "a color item that's pinned to a black-and-white page waits" {
  items = [single("x").in_color().pinned_to(1), single("a")]
  expect drawn(4, items) == "a... x:pin_not_in_color"
  expect drawn(4, items, color_sides_with: [4]) == "xa.."
}

// A one-page item for each letter.
fn singles_of(titles: Str) -> List<Details> { titles.char_list().map(title => single("{title}")) }

test "an item leaves its filler page once there's room for it in its turn" {
  pins = [3, 5, 7, 9, 11, 13].map(page => single("{page / 2}").pinned_to(page))
  items = pins + [spread("S")] + singles_of("abcdefgh")
  expect drawn(16, items) == "+b1c2d3e4f5g6SSa h:no_room"
  expect drawn(20, items) == "+f1g2h3+4+5+6SSabcde"
  expect drawn(24, items) == "++1+2+3+4+5+6SSabcdefgh."
}

test "a color item takes only filler that's in color" {
  items = singles_of("ab") + [spread("S"), single("c"), single("T").in_color()] + singles_of("def")
  expect drawn(8, items, color_sides_with: [3]) == "abTSScde f:no_room"
  expect drawn(8, items) == "abfSScde T:no_color_pages"
}

test "filler in color isn't saved for a later color item" {
  items = singles_of("ab") + [spread("S")] + singles_of("cdef") + [single("T").in_color()]
  expect drawn(8, items, color_sides_with: [3]) == "abfSScde T:no_room"
}

test "a color item passes over black-and-white filler, and leaves it to a later item" {
  pins = [single("x").pinned_to(3), single("y").pinned_to(5)]
  items = pins[..] + [spread("S"), single("a"), single("T").in_color(), single("b")]
  expect drawn(8, items, color_sides_with: [4]) == "+bxTySSa"
}

test "a pinned item that waits gets no filler, and doesn't keep it from others" {
  pins = [single("P").pinned_to(12), single("Q").in_color().pinned_to(3)]
  expect drawn(8, pins + singles_of("ab") + [spread("S")] + singles_of("cdef"))
    == "abfSScde P:pin_past_end Q:pin_not_in_color"
}

test "a spread that waits gets no filler" {
  expect drawn(8, singles_of("ab") + [spread("S"), spread("T"), spread("U")])
    == "ab+SSTT. U:no_facing_pages"
}

fn long(title: item.Title, pages: Length) -> Details { Details { title, pages } }

test "a long feature steps over a pin, but a spread doesn't" {
  front = [single("a"), single("P").pinned_to(3)]
  expect drawn(8, front[..] + [long("L", 3), single("b")]) == "aLPLLb.."
  expect drawn(8, front[..] + [long("L", 2), single("b")]) == "a+PLLb.."
}

test "a long feature in color moves on whole, and another flows around it" {
  items = [single("a"), long("C", 4).in_color(), long("L", 6), single("b")]
  expect drawn(16, items, color_sides_with: [6, 7, 8]) == "aLLLLCCCCLLb...."
  expect drawn(16, items, color_sides_with: [6, 7]) == "aLLLLLLb........ C:no_color_pages"
}

test "a long feature in color steps over black and white only if another item has it" {
  feature = long("C", 3).in_color()
  expect drawn(12, [feature], color_sides_with: [2, 3, 5]) == "............ C:no_color_pages"
  expect drawn(12, [feature, single("P").pinned_to(4)], color_sides_with: [2, 3, 5])
    == ".CCPC......."
}

test "a long feature that doesn't fit waits whole, and holds up nothing" {
  front = singles_of("ab") + [spread("S")] + singles_of("cd")
  expect drawn(8, front + [long("L", 3)]) == "ab+SScd. L:too_long(2)"
  expect drawn(8, front + [long("L", 3).in_color(), single("e")]) == "ab+SScde L:no_color_pages"
  expect drawn(8, front + [long("L", 3).in_color(), single("e")], color_sides_with: [8])
    == "ab+SScde L:too_long(2)"
  expect drawn(4, [long("L", 32), long("M", 4), long("N", 3)]) == "MMMM L:too_long(28) N:no_room"
}

test "short_by is enough to get a color feature onto color pages" {
  middle: [Page] = [3, 4]  // and so 5 and 6
  expect drawn(8, [single("a"), long("L", 8).in_color()], middle) == "a....... L:too_long(4)"
  expect drawn(8, [single("a"), long("L", 5).in_color()], middle) == "a....... L:no_color_pages"
  expect drawn(8, [single("a"), long("L", 4).in_color()], middle) == "a.LLLL.."
  expect drawn(8, [single("a"), long("L", 8)], middle) == "a....... L:too_long(1)"
}

test "short_by cuts a feature to one page if it couldn't be a spread" {
  pins = [single("P").pinned_to(2), single("Q").pinned_to(4)]
  expect drawn(4, pins[..] + [long("L", 3)]) == ".P.Q L:too_long(2)"
  expect drawn(4, pins[..] + [long("L", 1)]) == "LP.Q"
}

test "a feature that opens facing may be cut to one color page in front of the first pair" {
  feature = long("L", 5).in_color().facing()
  expect drawn(4, [feature, single("P").pinned_to(4)], color_sides_with: [1])
    == "...P L:too_long(4)"
}

test "a feature that no cut would help waits for color, and has no short_by" {
  expect drawn(4, [long("L", 5).in_color()]) == ".... L:no_color_pages"
}

test "a long feature gets no filler, even if there's enough for all of it" {
  pins = [3, 5, 7, 9].map(page => single("{page}").pinned_to(page))
  expect drawn(12, pins + [spread("S"), long("L", 3)] + singles_of("abcd"))
    == "+b3c5d7+9SSa L:too_long(2)"
}

test "a pinned long feature has its pages in a row, or waits and leaves them to others" {
  feature = long("L", 4).pinned_to(3)
  expect drawn(8, singles_of("abc") + [feature]) == "abLLLLc."
  expect drawn(4, singles_of("abc") + [feature.in_color()]) == "abc. L:pin_past_end"
  expect drawn(8, [feature.in_color()], color_sides_with: [3]) == "........ L:pin_not_in_color"
  expect drawn(8, [feature.in_color()], color_sides_with: [3, 4]) == "..LLLL.."
  expect drawn(512, [long("L", 32).pinned_to(512)]).ends_with(". L:pin_past_end")
}

fn Details.facing(self) -> Details { Details { ..self, opens_facing: true } }

test "a long feature that opens facing makes filler, which is given out, unless it waits" {
  front = singles_of("ab") + [single("P").pinned_to(7)]
  expect drawn(12, front[..] + [long("L", 8).facing(), single("c")]) == "abcLLLPLLLLL"
  expect drawn(12, front[..] + [long("L", 10).facing(), single("c")])
    == "abc...P..... L:too_long(2)"
}

test "a long feature that opens facing waits if no facing pair is empty" {
  pins = [3, 5, 7].map(page => single("{page}").pinned_to(page))
  expect drawn(8, pins[..] + [long("L", 5).facing()]) == "..3.5.7. L:no_facing_pages"
  extra = each(long("M", 3), long("M", 3).facing())
  expect drawn(8, pins[..] + [long("L", 5), extra]) == "LL3L5L7L M:no_room"
}

test "a long feature that's moved for color still opens facing, and leaves no filler" {
  items = [long("C", 3).in_color().facing(), single("a")]
  expect drawn(12, items, color_sides_with: [5, 6]) == "a....CCC...."
}

test "opening facing means nothing for a one-page item" {
  expect drawn(4, [single("a").facing(), single("b").facing().pinned_to(3)]) == "a.b."
}
