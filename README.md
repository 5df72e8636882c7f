# Booklet Page Plan

An HTTP service where editors and sales staff plan one folded booklet together. They add, move and
pin features and advertisements. The service flows them onto pages, and returns the reading order,
the pages on each sheet, and a waiting list of what doesn't fit.

A server has one booklet, which starts as one black-and-white sheet with no items. Its sheets are
nested and folded once. Page 1 is on the right, so a spread starts on an even page. A member has one
desk, and sees nothing until an admin gives them one. An admin needs one too to see the booklet.

## Running it

    stet build
    ADMIN_NAME=boss ADMIN_PASSWORD='a long password' tmp/main

It listens on 127.0.0.1:8080 and saves in data/. HOST, PORT and DATA change those. In another shell:

    login() { curl -s 127.0.0.1:8080/$1 --json "$2" | sed 's/.*"token":"\([^"]*\)".*/\1/'; }
    call() { curl -s -H "Authorization: Bearer $1" -X $2 127.0.0.1:8080$3 ${4:+--json "$4"}; echo; }

    BOSS=$(login login '{"name": "boss", "password": "a long password"}')
    ED=$(login join '{"name": "ed", "password": "another long one"}')
    SAL=$(login join '{"name": "sal", "password": "a third long one"}')
    call $BOSS PUT /staff/ed '{"desk": "editorial"}'
    call $BOSS PUT /staff/sal '{"desk": "sales"}'

    call $ED PATCH /booklet '{"page_count": 8}'
    call $ED PUT /sheets/1/outside '{"color": true}'
    call $ED POST /items '{"kind": "feature", "title": "Harbor walk", "pages": 2}'
    call $SAL POST /items '{"kind": "advertisement", "title": "Tea", "color": true, "pin": "back_cover"}'
    call $SAL GET /booklet

Page 1 is now filler, the walk is on pages 2 and 3, and the tea is on the back cover. To add a long
feature, which gets pages 4 to 7:

    call $ED POST /items '{"kind": "feature", "title": "Old mill", "pages": 4, "opens_facing": true}'

### Changing an admin's password

Stop the server, and start it with that admin's name and the new password:

    ADMIN_NAME=boss ADMIN_PASSWORD='a brand new password' tmp/main

The old password and all of that admin's earlier tokens stop working. If joining would refuse the new
one, the server says why and doesn't start. Every start with both settings does this, even with the
same password, so leave them out to keep the admin logged in. A member who isn't an admin is never
changed this way.

## Routes

| Route | Body | Who | What it does |
|-|-|-|-|
| `POST /join`, `POST /login` | `name`, `password` | anyone | Returns a bearer `token`, which `POST /logout` ends |
| `PUT /staff/:name` | `desk`: `editorial` or `sales` | admin | Gives a member a desk |
| `DELETE /staff/:name` | | admin | Takes it away |
| `GET /booklet` | | either desk | Returns the plan |
| `PATCH /booklet` | `page_count`: 4, 8, … 512 | editors | Adds or removes sheets in the middle |
| `PUT /sheets/:sheet/:side` | `color` | editors | Says if a sheet's `outside` or `inside` is in color. Sheet 1 is the cover |
| `POST /items` | `kind`, `title`, and optionally `pages`, `color`, `pin`, `opens_facing`, `before` | its desk | Adds an item, and returns its `id` and the `plan` |
| `PATCH /items/:id` | any of `title`, `pages`, `color`, `pin`, `opens_facing` | its desk | Changes only those fields. `"pin": null` unpins |
| `POST /items/:id/move` | `before` | its desk, or editors | Moves it in the running order |
| `DELETE /items/:id` | | its desk | Removes it |

A `feature` belongs to the editors, and an `advertisement` to sales. `pages` is 1, 2 for a spread,
or 3 to 32 for a long feature, which an advertisement can't be. `pin` is the page that the item
starts on, and it holds all its pages in a row from there. `before` is the id of the item that it
goes in front of, or null for the end. `opens_facing` is false unless it's given, and makes a long
feature's first two pages face each other.

A one-page item's `pin` may also be `"back_cover"`, which is the last page, or `"inside_back_cover"`,
the one before it. It then follows its cover when the page count changes, and `items` shows the name
as its `pin`. A pin that's a number stays on that number.

Each change applies to the booklet as it is by then, so colleagues' changes merge, and the reply is
the new plan. A pin on a page that another item is pinned to gets 409 `page_pinned`, and so does a
resize that would bring a named pin onto such a page. A `before` that has been removed gets 409
`no_such_anchor`. Send an `idempotency-key` header to make a retry safe.

`page_pinned` also has `held_by`, a list of ids in running order. For an added or changed item, those
are the other items whose pins hold a page that it asks for. For a resize, they're all the items whose
pins would meet another's.

## The plan

- `reading_order` has each `page`, whether it's in `color`, and its `content`: an `item` with its
  `id` and `title`, `filler`, or `empty`. `part` says which page of its item that is, counting from
  1, and is null for the other two.
- `sheets` has the `left` and `right` page and the `color` of each sheet's `outside` and `inside`.
- `waiting` has the items that don't fit, each with a `reason`: `no_room`, `no_facing_pages`,
  `too_long`, `no_color_pages`, `pin_past_end` or `pin_not_in_color`. One that's `too_long` also has
  `short_by`, the fewest pages to cut so that it gets pages in its turn. If no cut would do, its reason
  is `no_color_pages` instead.
- `items` is the running order, with each item's fields and its `status`: `pinned`, `in_order`,
  `moved_for_color`, `moved_for_room` or `waiting`. `on_pages` lists its pages in order, and `page`
  is the first of them. If it waits, the list is empty and `page` is null.

Pinned items are placed first. Then each of the others, in running order, takes the next empty page,
or the next empty facing pair if it's a spread. Pages that a spread passes over become filler. A
color item whose turn falls on black and white moves on to the next empty color pages, and the rest
flow around it.

An advertisement gets the front cover only by a pin to 1. For a one-page advertisement without a pin,
page 1 never counts as empty. If the advertisement is `in_order`, an empty page 1 becomes filler. If
it moves for color or waits, page 1 is left for the items behind it.

A long feature opens on the next empty page, and the rest of it takes the next empty ones, stepping
over any that other items have. If it's in color and those aren't, it moves on to the first opening
from which they all are. If too few are left, it waits whole, and holds up nothing behind it. If it
opens facing, it opens on the next empty facing pair, and makes filler as a spread does.

Then the filler is given out. In running order, each item that would wait, and has one page and no
pin, takes the lowest filler page that's left, or the lowest in color if it's a color item. Its
status is `moved_for_room`. Page 1 is the front cover, and is never given out this way. Any other
item that doesn't fit waits. Either kind goes back by itself once there's room for it in its turn.

## What's proved, and what's tested

Proved of the plan, for every booklet:
- The page count is a multiple of four. `sheets` has each page exactly once, where folding puts it.
  Each side has the color that was chosen for it, and the reading order agrees.
- `items` has each item as it was asked for, in running order. The reading order shows it on just
  the pages in its `on_pages`, so no two items share a page. If it has none, it's in the waiting
  list, once.
- An item is printed whole or not at all, and its parts come in reading order. Between its first page
  and its last there's no filler and no empty page, only items that are pinned or moved for color.
- A spread's pages face each other, as do the first two of a long feature that opens facing.
- A color item is only on color sides.
- A pinned item is on the pages in a row from its pin, and waits only if they're past the end or lack
  the color that it needs. No page is held by two pins.
- An item that's pinned to `back_cover` is printed only on the last page, and one that's pinned to
  `inside_back_cover` only on the page before that, whatever the page count.
- An advertisement is on page 1 only if it's pinned there.
- In its turn, an item without a pin takes the first pages left that suit it, and waits only if there
  are none. Page 1 doesn't suit an advertisement. Once an item is `in_order`, later ones go behind its
  last page, unless they're pinned or moved for room.
- A page is filler only if the next item in order couldn't use it. Either that item has to open on a
  facing pair, and the page is the front cover or faces another item, or it's an advertisement and
  the page is the front cover.
- Filler goes only to one-page items without a pin that would otherwise wait. In running order, each
  takes the lowest filler page left that suits it, other than page 1, and waits only if there's none.
  Every other item keeps its pages, `status` and `reason`.
- A feature that's `short_by` pages shorter fits on the pages that were left in its turn, and no
  smaller cut does. Cut to two pages it counts as a spread, and it may be cut down to one.
- Each `status`, `reason` and `short_by` follows the rules above and in NOTES.md.

Proved of each request to a booklet route, in src/actions.stet:
- A valid request is accepted if the member's desk may make it and the items or sheet that it names
  exist. It's refused otherwise, or if it would pin two items to one page (as a resize can, with a
  named pin), add a 1,001st item, or lengthen an advertisement past two pages.
- The plan that a member is shown is that of the booklet as it then is.
- Adding, changing, moving or removing an item leaves the paper, the other items and their order as
  they were. An added or moved item is just in front of its `before`, and a changed one keeps its
  place in the running order.
- Resizing and coloring leave the items as they were. Resizing keeps the color of the sheets that
  stay, and a refused resize changes nothing. Coloring changes only the one side.
- Someone without a desk is refused, in the same way whatever is in the booklet (src/privacy.stet).

Proved of every route, including any that's added later:
- Only an admin changes desks. Only editors change the paper or a feature, or reorder the features.
  Only sales staff change an advertisement, and only those with a desk move one. These rules are
  also checked on every change as it's saved.
- A plan is made only after some member's desk has been checked, and only while reading the data.

Proved of saved data:
- Upgrading an item that was saved before pins had names keeps each of its details.

Where the proofs stop:
- The plan follows the rules, but may not be the best one. An item can wait when another running
  order would fit everything.
- That cutting a feature leaves the same pages for its turn is only tested, by making each cut up to
  `short_by` and looking at the new plan.
- Who can see the booklet is proved only in part. That today's seven booklet routes check the
  caller's own desk is only tested, and no proof stops a new route from showing the booklet to anyone.
  The time that a refusal takes isn't covered, and grows a little with the number of items.
- Who counts as an admin is only tested, as are the account and staff routes, and changing an
  admin's password.
- That each route passes on the request's own fields, and answers a change with the plan, is only
  tested. So are the 400s and their messages, as for a bad `pin`, a named pin on a longer item, or
  adding an advertisement of more than two pages.
- Which items `held_by` lists is only tested.
- Surviving a crash is only tested. So are retries, and that only a small receipt is stored for one.
- That an older release's data opens was tried by hand. That release can't open the data afterward.
- The proofs trust the server library for sign-in, the store, JSON and merging a PATCH's fields. They
  don't rule out a panic. That a new item's id is unused is checked each time one is added.

Tested:
- Against a plain model: every field of the plan, at each page count up to 512.
- On a simulated server: the routes and their JSON, changes made at the same time, and retries.
  Each kind of change to the booklet, a dismissal and a new admin password are tried against crashes
  and disk faults.
  Names with each printable ASCII character are tried from joining to dismissal.
- On two simulated servers whose booklets differ: that a stranger, a dismissed member, an admin
  without a desk and someone who isn't signed in get the same replies from both.
- On the built server: the largest booklet, of 512 pages and 1,000 items, giving out the most filler
  that it can have, 1,000 color features of 32 pages, and named pins through every page count.
