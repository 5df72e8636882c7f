# Notes

## What must always hold
1. The page count is a multiple of four, and every page is printed on exactly one side of one sheet.
2. The two pages of a spread face each other, and so do the first two of a long feature that opens
   facing.
3. A color item is only on sheet sides that are printed in color.
4. A pinned item is on its page or it waits, and no page is given or promised to two items.
5. Nothing disappears: an item is on its pages or in the waiting list, and it waits only if it
   doesn't fit on the pages that are left when its turn comes. Page 1 is never left for an
   advertisement without a pin.
6. My change doesn't undo a colleague's, and a change that was acknowledged survives a crash.
7. Only sales staff change an advertisement, only editors change a feature or the paper, and nobody
   else sees the booklet.
8. No one-page item without a pin waits while a filler page that suits it is left, other than the
   front cover.
9. Giving out filler never moves an item that already had its pages, and rules 1 to 5 hold of the
   finished plan.
10. A long feature is printed whole or not at all, and its parts come in reading order.
11. Between a long feature's first page and its last there's no filler and no empty page, only items
    that are pinned or moved for color.
12. An item that's pinned to a cover by name is never printed on any other page, whatever the page
    count.
13. After a start with a new admin password, neither the old one nor any earlier token of that admin
    works.
14. An advertisement is on page 1 only if it's pinned there.
15. A feature that's cut by exactly its `short_by` is printed, and no smaller cut gets it pages in its
    turn.

## Other rules
- A server has one booklet. A new one is one black-and-white sheet with no items.
- The sheets are nested and folded once. Page 1 is on the right, so a spread starts on an even page.
- A feature has 1 to 32 pages, and from 3 on it's a long feature. An advertisement has 1 or 2.
- An advertisement that's sent any other whole number of pages gets 400 with "pages: must be 1 to 2",
  even if another of its fields is wrong too.
- `opens_facing` is kept on any item, but matters only while that's a long feature.
- A long feature without a pin opens on the next empty page, or facing pair if it opens facing, and
  goes on over the next empty pages. It steps over other items' pages, but never over an empty one.
- If only page 1 is empty, a one-page advertisement without a pin waits with `no_room`, and a spread
  with `no_facing_pages`. An advertisement may flow onto any of the other covers.
- A color item whose turn falls on black and white, even in part, moves on alone, and holds up nothing
  behind it.
- A long feature that doesn't fit takes no page, makes no filler and holds up nothing. Its reason is
  the first that's true of `no_room`, `no_facing_pages`, `too_long` and `no_color_pages`.
- It's `too_long` if too few pages are empty from its first possible opening on, whatever their color,
  and some cut would get it pages in its turn. Filler that it might be given doesn't count.
- A long feature is never given filler, even if there's enough for all of it between the pins.
- Once every item has had its turn, each waiting one that has one page and no pin, in running order,
  takes the lowest filler page that's left and suits it, as `moved_for_room`. Page 1 isn't given out.
- Such an item keeps its place in the running order, and goes back once there's room in its turn.
- An item that still waits keeps the reason that it got in its turn.
- Anyone may join under any free name, but sees nothing until an admin gives them a desk. The admin
  checks whose name it is. A member has one desk, and an admin needs one too to see the booklet.
- No route lists the staff, changes a password or removes an admin, and none is to be added.
- An empty `ADMIN_NAME` or `ADMIN_PASSWORD` counts as missing, so no password changes.
- If an admin's password can't be saved, as on a full disk, the server doesn't start. It still starts
  without the two settings.
- A name with an @ after its first character, such as an email address, can't join, and gets 400
  `bad_name`. A member who already has such a name can't be given a desk, and has to join again.
- A title has 1 to 200 characters, and may be all spaces. An item's kind can't be changed.
- A pin is a page number, `"back_cover"` or `"inside_back_cover"`. A name follows its cover when the
  page count changes, and a number stays on that number, even if it's the last page just now.
- Only a one-page item may have a named pin. A request that would leave a longer one with it gets 400.
- A named pin holds the page that its cover is on now, and none that it may be on after a resize.
- A resize that would bring a named pin onto a page that another pin holds gets 409 `page_pinned`, and
  changes nothing. That's so even if either item would wait.
- A pin may be any number up to 512, even past the end. The pin of a spread, or of a long feature that
  opens facing, has to be even, or it gets 400.
- A pinned item takes all its pages in a row from the pin, and steps over nothing.
- An item whose pin can't be printed waits and keeps its pin. It's never printed somewhere else.
- A pin holds all its item's pages against other pins even while the item waits, but movable items may
  use them.
- Color belongs to a sheet's side, so resizing changes which pages have it. A sheet that's removed
  forgets its color, and a new one is black and white.
- A black-and-white item may be on a color page. Color pages, even filler, aren't saved for a later
  color item.
- If two people change the same field of one item, or move the same item, the later change wins.
- The reply to a change is the plan just after it was saved, so it may show a colleague's later one.
- For a day, a retry under the same idempotency key isn't done again. It gets the plan as it is by
  then, and the same `id` if it added an item.
- Someone who's dismissed after their change is saved gets 409 `already_done` in place of the plan,
  whether on the first try or a retry.
- The time that a refusal takes doesn't have to hide the booklet's size.
