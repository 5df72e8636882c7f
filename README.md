# Booklet Page Plan

An HTTP service where editors and sales staff plan one folded booklet together. They add, move and
pin features and advertisements. The service flows them onto pages, and returns the reading order,
the pages on each sheet, and a waiting list of what doesn't fit.

## Running it

    stet build
    ADMIN_NAME=boss ADMIN_PASSWORD='a long password' tmp/main

It listens on 127.0.0.1:8080 and saves in data/. HOST, PORT and DATA change those. In another shell:

    login() { curl -s 127.0.0.1:8080/$1 --json "$2" | sed 's/.*"token":"\([^"]*\)".*/\1/'; }
    call() { curl -s -H "Authorization: Bearer $1" -X $2 127.0.0.1:8080$3 ${4:+--json "$4"}; echo; }

    BOSS=$(login login '{"name": "boss", "password": "a long password"}')
    ED=$(login join '{"name": "ed", "password": "another long one"}')
    SAL=$(login join '{"name": "sal", "password": "a third long one"}')
    call $BOSS PUT /staff/ed '{"desk": "editorial"}'
    call $BOSS PUT /staff/sal '{"desk": "sales"}'

    call $ED PATCH /booklet '{"page_count": 8}'
    call $ED PUT /sheets/1/outside '{"color": true}'
    call $ED POST /items '{"kind": "feature", "title": "Harbor walk", "pages": 2}'
    call $SAL POST /items '{"kind": "advertisement", "title": "Tea", "color": true, "pin": 8}'
    call $SAL GET /booklet

Page 1 is now filler, the walk is on pages 2 and 3, and the tea is on the back cover.

## Routes

| Route | Body | Who | What it does |
|-|-|-|-|
| `POST /join`, `POST /login` | `name`, `password` | anyone | Returns a bearer `token`, which `POST /logout` ends |
| `PUT /staff/:name` | `desk`: `editorial` or `sales` | admin | Gives a member a desk |
| `DELETE /staff/:name` | | admin | Takes it away |
| `GET /booklet` | | either desk | Returns the plan |
| `PATCH /booklet` | `page_count`: 4, 8, … 512 | editors | Adds or removes sheets in the middle |
| `PUT /sheets/:sheet/:side` | `color` | editors | Says if a sheet's `outside` or `inside` is in color. Sheet 1 is the cover |
| `POST /items` | `kind`, `title`, and optionally `pages`, `color`, `pin`, `before` | its desk | Adds an item, and returns its `id` and the `plan` |
| `PATCH /items/:id` | any of `title`, `pages`, `color`, `pin` | its desk | Changes only those fields. `"pin": null` unpins |
| `POST /items/:id/move` | `before` | its desk, or editors | Moves it in the running order |
| `DELETE /items/:id` | | its desk | Removes it |

A `feature` belongs to the editors, and an `advertisement` to sales. `pages` is 1, or 2 for a spread.
`pin` is the page that the item starts on. `before` is the id of the item that it goes in front of,
or null for the end.

Each change applies to the booklet as it is by then, so colleagues' changes merge, and the reply is
the new plan. A pin on a page that another item is pinned to gets 409 `page_pinned`, and a `before`
that has been removed gets 409 `no_such_anchor`. Send an `idempotency-key` header to make a retry safe.

## The plan

- `reading_order` has each `page`, whether it's in `color`, and its `content`: an `item` with its
  `id` and `title`, `filler`, or `empty`.
- `sheets` has the `left` and `right` page and the `color` of each sheet's `outside` and `inside`.
- `waiting` has the items that don't fit, each with a `reason`: `no_room`, `no_facing_pages`,
  `no_color_pages`, `pin_past_end` or `pin_not_in_color`.
- `items` is the running order, with each item's fields, its `page` and its `status`: `pinned`,
  `in_order`, `moved_for_color` or `waiting`.

Pinned items are placed first. Then each of the others, in running order, takes the next empty page,
or the next empty facing pair if it's a spread. Pages that a spread passes over become filler. A
color item whose turn falls on black and white moves on to the next empty color pages, and the rest
flow around it. An item that doesn't fit waits, and comes back by itself once it does.

## What's proved, and what's tested

Proved, for every booklet:
- The page count is a multiple of four, and each page is on exactly one side of one sheet.
- In the plan's reading order, a spread's pages face each other, a color item is only on color
  sides, and a pinned item is only on its page.
- Every item is in the reading order or in the waiting list, and never both.
- No two items are laid out on one page, or pinned to one.
- A pinned item waits only if its pin can't be printed. Any other waits only if no pages that are
  left `empty` could take it.
- No movable item gets ahead of an earlier one, unless that one was moved for color.
- Adding, changing, moving or removing an item leaves the paper, the other items and their order as
  they were. Once its fields and its desk have been checked, it's refused only for a missing item, a
  page that's already pinned or the limit of 1,000 items.

Checked on every change as it's saved, and tested: who may change desks, paper, features and
advertisements.

Only tested:
- Against a plain model: that items take the earliest pages they can, where filler goes, the reasons
  for waiting, and the plan's `sheets` and `items`.
- On a simulated server: the routes and their JSON, who may read the plan, changes made at the same
  time, and crashes and disk faults.
- On the built server: the largest booklet, of 512 pages and 1,000 items.
