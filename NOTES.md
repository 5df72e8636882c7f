# Notes

README.md explains the terms, and gives the rest of the rules.

## What must always hold
Rules 1 to 8 are about the finished plan, once the filler has been given out.

1. **Sheets.** The page count is a multiple of four, and every page is printed on exactly one side
   of one sheet.
2. **Facing pages.** The two pages of a spread face each other, and so do the first two of a long
   feature that opens facing.
3. **Color.** A color item is only on sheet sides that are printed in color.
4. **Pins.** A pinned item is printed at its pin or it waits, and a named pin means its cover,
   whatever the page count. No page is given or promised to two items.
5. **Waiting.** Every item is on its pages or in the waiting list. One without a pin waits only if
   it doesn't fit on the pages that are left in its turn and, if it has one page, no filler that
   suits it is left, other than page 1. Giving out filler never moves an item that already had its
   pages.
6. **Long features.** A long feature is printed whole or not at all, with its parts in reading
   order. Between its first page and its last there are only items that are pinned or moved for
   color.
7. **The front cover.** An advertisement is on page 1 only if it's pinned there.
8. **Cuts.** A feature that's cut by exactly its `short_by` is printed, and no smaller cut gets it
   pages in its turn.
9. **Changes.** One person's change doesn't undo a colleague's, and a change that was acknowledged
   survives a crash.
10. **Desks.** Only sales staff change an advertisement, only editors change a feature or the paper,
    and nobody without a desk sees the booklet.
11. **The admin's password.** After a start with a new one, neither the old one nor any earlier
    token of that admin works.

## Other rules

### Paper and color
- Color belongs to a sheet's side, so resizing changes which pages have it. A sheet that's removed
  forgets its color, and a new one is black and white.
- A black-and-white item may be on a color page. Color pages, even filler, aren't saved for a later
  color item.

### Items and pins
- A title has 1 to 200 characters, and may be all spaces.
- An advertisement that's sent any whole number of pages but 1 or 2 gets 400 with "pages: must be 1
  to 2", even if another of its fields is wrong too. It may flow onto any cover but the front one.
- `opens_facing` is kept on any item, but matters only while that's a long feature.
- A pin's number may be up to 512, even past the end, and has to be even if the item opens on a
  facing pair. A request that would leave such an item on an odd pin, or one of several pages on a
  named pin, gets 400.
- A pinned item that waits keeps its pin. That still holds its pages against other pins, even in a
  resize, but items without a pin may use them. A named pin holds only the page that its cover is on
  now.

### Waiting
- An item without a pin that doesn't fit in its turn takes no page, makes no filler and holds up
  nothing. Its reason is the first that's true of `no_room`, `no_facing_pages`, `too_long` and
  `no_color_pages`, and giving out the filler doesn't change it.
- If only page 1 is empty, a one-page advertisement waits with `no_room`, and a spread with
  `no_facing_pages`.
- A feature is `too_long` if too few pages are empty from its first possible opening on, whatever
  their color, and some cut would get it pages in its turn. Filler that it might be given doesn't
  count.

### Changes and retries
- If two people change the same field of one item, or move the same item, the later change wins.
- The reply to a change is the plan just after it was saved, so it may show a colleague's later one.
- For a day, a retry under the same idempotency key isn't done again. It gets the plan as it is by
  then, and the same `id` if it added an item.
- Someone who's dismissed after their change is saved gets 409 `already_done` in place of the plan,
  on the first try or a retry. A retry gets that even if they've been given a desk again.

### Members
- Anyone may join under any free name, and it's for the admin to check whose it is before giving it
  a desk.
- A name with an @ after its first character, such as an email address, can't join, and gets 400
  `bad_name`. A member who already has such a name can't be given a desk, and has to join again.
- No route lists the staff, changes a password or removes an admin, and none is to be added.
- An empty `ADMIN_NAME` or `ADMIN_PASSWORD` counts as missing, so no password changes.
- If an admin's password can't be saved, as on a full disk, the server doesn't start. It still
  starts without the two settings.
- The time that a refusal takes doesn't have to hide the booklet's size.
