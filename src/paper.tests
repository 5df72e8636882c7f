fn paper_of(page_count: PageCount) -> Paper {
  var paper = Paper()
  paper.resize(page_count)
  paper
}

fn color_pages(paper: Paper) -> List<Int> {
  var pages = List<Int>()
  for page in 1..=paper.page_count() {
    if paper.is_color_page(page) { pages.push(page) }
  }

  pages
}

test "eight pages are imposed as a printer would" {
  paper = paper_of(8)
  expect paper.pages_on(SheetSide { sheet: 1, side: :outside }) == (8, 1)
  expect paper.pages_on(SheetSide { sheet: 1, side: :inside }) == (2, 7)
  expect paper.pages_on(SheetSide { sheet: 2, side: :outside }) == (6, 3)
  expect paper.pages_on(SheetSide { sheet: 2, side: :inside }) == (4, 5)
}

test "color stays with its sheet, and goes when the sheet is taken out" {
  var paper = paper_of(8)
  paper.set_color(SheetSide { sheet: 2, side: :inside }, true)
  expect color_pages(paper) == [4, 5]

  paper.resize(16)
  expect color_pages(paper) == [4, 13]

  paper.resize(4)
  paper.resize(8)
  expect color_pages(paper).is_empty()
}
