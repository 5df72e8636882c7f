# Notes

## Open questions
SPEC.md is a short brief. These are the answers that the program gives until the owner says
otherwise.

- **Is there more than one booklet?** No. SPEC.md says "one folded booklet", so a server keeps one.
- **How are the sheets bound?** They're nested inside each other and folded once. Page 1 is a
  right-hand page, so a spread starts on an even page.
- **Does a color item hold up the items behind it?** No. If its turn falls on a black-and-white
  page, it alone moves on to the next color page, and the others flow around it. Keeping strict
  order would let one color request push most of the booklet into the waiting list.
- **May items wait while there's filler that they'd fit on?** Yes, since the running order comes
  first. A spread takes the next facing pair, and every page that it passes becomes filler. With
  pins on pages 3, 5, … 13 of 16, a spread in front of eight one-page features makes six pages of
  filler, and seven of them wait with `no_room`. If the items behind it could go ahead, as they do
  for color, all eight would fit.
- **What becomes of a pin that can't be printed,** because its page is gone or isn't in color? The
  item waits and keeps its pin. It's never printed somewhere else.
- **Who may do what?** Editors look after the paper, the features and the running order. Sales
  staff look after the advertisements. An admin says who works at which desk.
- **Who vouches for a name?** Nobody. Anyone may join under any free name, so an admin has to ask a
  colleague which is theirs before giving it a desk. No route lists the staff, changes a password or
  removes an admin. The alternative is to join by invitation, or by a confirmed email address.

## What must always hold
1. The page count is a multiple of four, and every page is printed on exactly one side of one sheet.
2. The two pages of a spread face each other.
3. A color item is only on sheet sides that are printed in color.
4. A pinned item is on its page or it waits, and no page is given or promised to two items.
5. Nothing disappears: an item is on its pages or in the waiting list, and it waits only if it
   doesn't fit on the pages that are left when its turn comes.
6. My change doesn't undo a colleague's, and a change that was acknowledged survives a crash.
7. Only sales staff change an advertisement, only editors change a feature or the paper, and nobody
   else sees the booklet.

## Other rules
- A new booklet is one black-and-white sheet with no items.
- Anyone may join, but sees nothing until an admin gives them a desk. A member has one desk, and an
  admin needs one too to see the booklet.
- A name with an @ after its first character, such as an email address, can't join, and gets 400
  `bad_name`. A member who already has such a name can't be given a desk, and has to join again.
- A title has 1 to 200 characters, and may be all spaces. An item's kind can't be changed.
- A pin is a page number, so one on the back cover doesn't follow it when the page count changes.
- A pin may name any page up to 512, even past the end. A spread's pin has to be even, or it gets 400.
- A pin holds its page against other pins even while its item waits, but movable items may use it.
- Color belongs to a sheet's side, so resizing changes which pages have it. A sheet that's removed
  forgets its color, and a new one is black and white.
- A black-and-white item may be on a color page. Color pages aren't saved for a later color item.
- If two people change the same field of one item, or move the same item, the later change wins.
- The reply to a change is the plan just after it was saved, so it may show a colleague's later one.
- For a day, a retry under the same idempotency key isn't done again. It gets the plan as it is by
  then, and the same `id` if it added an item.
- Someone who's dismissed after their change is saved gets 409 `already_done` in place of the plan,
  whether on the first try or a retry.
