# Reviews

## 2027-01-07, at 00cfee3
**No bug was found.** All of this was tried on the built server:
- 20,000 random requests from both desks, with each status and whole plan compared with a model
  written for this review. They reached every `status` and `reason`. README.md's example also works.
- Odd pins, titles, sheet numbers and JSON, and 40 odd names from joining to dismissal.
- The booklet and staff routes as a stranger, signed out, and from the wrong desk.
- Retries after a restart, a new login, a change of desk and a dismissal, and 32 at once under one key.
- 200 races of a resize, a pin and two changes to one item.
- 512 pages and 1,000 items with the longest titles. A read took 24 ms, and 64 callers at once got
  about 50 changes a second. Stopping or killing it 20 times while busy lost no acknowledged change.
- Data files cut short, damaged, missing, linked and in use. It had every item, or refused to start.
- Data and retries from three older builds (2780a71, 1671a99 and 07c27c1).

### For the owner to decide
Each of these follows the written rules, but could hurt someone. Items are black and white, of one
page and unpinned unless it says otherwise.

1. **Sales can block a resize, and the editor isn't told by which items.** In 8 pages, pin P to
   `"back_cover"` and Q to 12. Both are accepted. Resizing to 12 gets 409 `page_pinned`, and no editor
   may change either pin. That's so even if Q is a spread on 12, which couldn't be printed in 12 pages
   anyway. Should one of them wait instead? This is the open question in NOTES.md.
2. **Cutting `short_by` pages may not be enough, even in black and white.** In 4 pages, with pins on 2
   and 4, a three-page feature waits with `short_by` 1. Cut to two pages, it's a spread, and waits with
   `no_facing_pages`. NOTES.md warns only of color: in 4 black-and-white pages, a five-page color
   feature has `short_by` 1, and once it's cut waits with `no_color_pages`. Should the plan warn the
   editor before the text is cut?
3. **A color advertisement can wait while the color pages hold black and white.** In 8 pages, with
   the inside of sheet 1 in color, add seven features and then a color advertisement. It waits with
   `no_color_pages`, while features have pages 2 and 7, and page 8 is empty. Sales can move or pin it.
   Should color pages be saved for color items?
4. **Undoing a resize doesn't bring its color back.** In 12 pages, with the inside of sheet 3 in color,
   a color advertisement pinned to 6 is printed. Resize to 8 and back to 12, and it waits with
   `pin_not_in_color`. Should a sheet that's removed keep its color?
5. **A leaked password can't be changed, and an admin can't be removed.** Restarting with a new
   `ADMIN_PASSWORD` leaves the old one working, and the new one gets 401. Whoever has the old one can
   give out desks for good. The owner has ruled out more account routes. Is that meant for the admin too?
6. **A release from before named pins can't open the data once this one has.** It exits with 4, and
   the data still opens in this one. Going back takes a backup from before the upgrade, and loses the
   changes since.

### What the proofs allow
In a scratch copy, all 139 claims were still proved with three slips made together: a new route that
gives the items' titles to anyone who's signed in, one that shows the plan after checking someone
else's desk, and `admin_role` set to 0. The committed program has none of them.

## 2027-01-07, at 2abd967
**No bug was found.** This review looked where the one above didn't. On the built server:
- 6,500 random booklets, each compared with itself after more color, a resize and a removal, with no
  model. No unpinned item waited beside unused pages in a row that suit it, other than page 1. Undoing
  the color or the added sheet always gave the same plan back.
- 900 changes at once to the largest booklet, and 300 with memory limits down to 64 MB. All were
  saved. At 64 MB one got a 500 that said it may have been.
- Data files that can't grow. Changes got 507 and weren't saved, and worked again once there was room.
  5,000 changes to the largest booklet, 8 at a time, used 14 MB of disk. With 900 at once it was 421 MB.
- Five handovers to a new process while busy, and 100 callers who hung up and retried. Each item was
  added once.
- A dismissal, a change of desk and a logout while a request's body was arriving. Each was refused.
- Idempotency keys shared by two members, and on joining, logging in and out, and the staff routes.
- No admin, odd admin names, and the admin's name already taken. The log says when none was added.
- Floods of sign-ups, wrong passwords and writes without a desk, and callers who don't read their
  replies. A signed-in editor's changes still worked. The library held off some others with 429 or 503.
- Chunked bodies, odd headers, and unknown or doubled fields. The log had no title, password or token.

On a simulated server: retries after 23 and 25 hours, a clock set back, and 14 months without use.

### For the owner to decide
These follow the written rules too, and go on from the six above.

7. **An advertisement can get a cover that it wasn't sold.** In 8 pages, with the outside of sheet 1 in
   color, add a feature and then a color advertisement with no pin. It's on the back cover. Remove the
   feature, and it's on the front cover. Only filler on page 1 is kept from it. Should an advertisement
   need a pin to be on a cover?
8. **Adding pages can take a sold advertisement out of print.** In 8 pages, with the inside of sheet 2
   in color, a color spread pinned to 4 is printed. Resize to 12, and it waits with `pin_not_in_color`,
   since that side is now pages 4 and 9. The editor gets 200, and only `waiting` shows it. Should such a
   resize be refused, or should there be a named pin for the center spread?
9. **A feature that can't be printed can block every sale.** In 8 pages, pin a nine-page feature to 1.
   It waits, and every page is empty, but an advertisement pinned to 3 or `"back_cover"` gets 409
   `page_pinned`. Sales can't change the feature, and the 409 doesn't name it. Should a pin that runs
   past the end hold its pages?
10. **A change from an old screen can undo a colleague's.** One seller pins an advertisement to
    `"back_cover"`. Another then saves `{"title": "Tea", "pin": null}` from a form opened earlier. It
    gets 200, and the pin is gone. The plan has no version, and `If-Match` is ignored, so a client has
    to send only the fields that were edited. Should it be able to ask for a 412?
11. **A desk goes to whoever took the name first.** A stranger joins as `ann`, so Ann gets 409 `taken`.
    If the admin then gives `ann` a desk, the stranger sees and changes the booklet. NOTES.md leaves the
    check to the admin, who has only the name to go by. Is it enough to ask Ann if her join worked?
