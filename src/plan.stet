// The page plan, as it's sent to clients.
import json { Json }
import ./booklet { Booklet }
import ./paper { Page, PageCount, Paper, SheetSide }

pub data Plan { page_count: PageCount, sheets: List<PlannedSheet> }
pub Plan is Json { writes_null = true }

pub data PlannedSheet { sheet: Int, outside: PlannedSide, inside: PlannedSide }
pub data PlannedSide { left: Page, right: Page, color: Bool }

pub fn Plan.of(booklet: Booklet) -> Plan {
  Plan { page_count: booklet.paper.page_count(), sheets: planned_sheets(booklet.paper) }
}

fn planned_sheets(sheets: Paper) -> List<PlannedSheet> {
  List.filled_by(sheets.sheet_count(), at => PlannedSheet {
    sheet: at + 1,
    outside: planned_side(sheets, SheetSide { sheet: at + 1, side: :outside }),
    inside: planned_side(sheets, SheetSide { sheet: at + 1, side: :inside }),
  })
}

fn planned_side(sheets: Paper, place: SheetSide) -> PlannedSide {
  (left, right) = sheets.pages_on(place)
  PlannedSide { left, right, color: sheets.is_color_side(place) }
}
