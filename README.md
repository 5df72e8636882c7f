# Booklet Page Plan

This is an HTTP service where editors and sales staff plan one folded booklet together. Editors add
features, and sales staff add advertisements. After every change, the service works out which pages
each item gets. Its reply, the *plan*, has the pages in reading order, the pages that are printed on
each sheet, and a waiting list of what doesn't fit.

## The terms
- The booklet is made of **sheets**, which are nested and folded once. Each has two pages on its
  outside and two on its inside, and each side is printed in color or in black and white. Sheet 1 is
  the cover. Page 1, the front cover, is on the right, so page 2 faces page 3, 4 faces 5, and so on.
- An **item** is a feature or an advertisement. A **spread** is an item of two pages, which have to
  face each other. A **long feature** has 3 to 32 pages, and an advertisement has at most two.
- A **pin** fixes the page that an item starts on.
- The **running order** is the order that the staff want the items in.
- Items without a pin are given pages one at a time, in running order. An item's **turn** is the
  moment when it gets its pages, from those that the pins and the items ahead of it have left.
- **Filler** is a page that had to be passed over, as when a spread can't start on the right.
- A **desk** is a member's job, which is either `editorial` or `sales`. Anyone can join, but they
  see nothing until an admin gives them a desk. A member has one desk, and an admin needs one too to
  see the booklet.

## Planning a booklet
Build the server, and start it with a name and a password for its first admin:

    stet build
    ADMIN_NAME=boss ADMIN_PASSWORD='a long password' tmp/main

It listens on 127.0.0.1:8080 and saves in data/, unless you set HOST, PORT or DATA. A server has one
booklet, which starts as one black-and-white sheet with no items.

In another shell, with curl 7.82 or later, have two people join and give each a desk. Each `send`
prints its status, which is 204 for these two.

    api=127.0.0.1:8080
    token() { curl -s $api$1 --json "$2" | sed 's/.*"token":"\([^"]*\)".*/\1/'; }
    send() { curl -s -o /dev/null -w '%{http_code}\n' --oauth2-bearer "$1" -X $2 $api$3 --json "$4"; }

    BOSS=$(token /login '{"name": "boss", "password": "a long password"}')
    ED=$(token /join '{"name": "ed", "password": "another long one"}')
    SAL=$(token /join '{"name": "sal", "password": "a third long one"}')
    send $BOSS PUT /staff/ed '{"desk": "editorial"}'
    send $BOSS PUT /staff/sal '{"desk": "sales"}'

Now make the booklet eight pages long, print the outside of the cover in color, and add a spread, a
color advertisement and a long feature. The first two requests get 200, and the others get 201.

    send $ED PATCH /booklet '{"page_count": 8}'
    send $ED PUT /sheets/1/outside '{"color": true}'
    send $ED POST /items '{"kind": "feature", "title": "Harbor walk", "pages": 2}'
    send $SAL POST /items '{"kind": "advertisement", "title": "Tea", "color": true, "pin": "back_cover"}'
    send $ED POST /items '{"kind": "feature", "title": "Old mill", "pages": 6}'

Then ask for the plan. This picks out its pages, sheets and waiting list, and leaves out the ids,
which are different each time.

    curl -s --oauth2-bearer $ED $api/booklet | sed 's/"id":[^,]*,//g' |
      grep -oE '\{"page":[^}]*\}|\{"sheet":[^}]*\}[^}]*\}\}|"waiting":\[[^]]*\]'

It prints:

    {"page":1,"color":true,"content":"filler","title":null,"part":null}
    {"page":2,"color":false,"content":"item","title":"Harbor walk","part":1}
    {"page":3,"color":false,"content":"item","title":"Harbor walk","part":2}
    {"page":4,"color":false,"content":"empty","title":null,"part":null}
    {"page":5,"color":false,"content":"empty","title":null,"part":null}
    {"page":6,"color":false,"content":"empty","title":null,"part":null}
    {"page":7,"color":false,"content":"empty","title":null,"part":null}
    {"page":8,"color":true,"content":"item","title":"Tea","part":1}
    {"sheet":1,"outside":{"left":8,"right":1,"color":true},"inside":{"left":2,"right":7,"color":false}}
    {"sheet":2,"outside":{"left":6,"right":3,"color":false},"inside":{"left":4,"right":5,"color":false}}
    "waiting":[{"title":"Old mill","reason":"too_long","short_by":2}]

The walk needs facing pages, so page 1 is filler. The tea is on the back cover. That leaves four
pages for the mill, so it waits until it's cut by two or the booklet grows.

### Changing an admin's password
Stop the server, and start it with that admin's name and the new password:

    ADMIN_NAME=boss ADMIN_PASSWORD='a brand new password' tmp/main

The old password and all of that admin's earlier tokens stop working. If joining would refuse the
new one, the server says why and doesn't start. Every start with both settings does this, even with
the same password, so leave them out to keep the admin logged in. A member who isn't an admin is
never changed this way.

## How items get their pages
1. **Pins come first.** A pinned item takes all its pages in a row from its pin. If they run past
   the end, or lack the color that it needs, it waits.
2. **The others take turns.** Each takes the next empty page, or the next empty facing pair if it's
   a spread, and any empty pages that it passes over become filler. If it doesn't fit, it waits.
   - A long feature goes on over the next empty pages, stepping over any that other items have. If
     it's marked `opens_facing`, it starts on a facing pair, as a spread does.
   - If a color item would get a black-and-white page, it moves on to the first place where all its
     pages are in color. It leaves no filler, and the items behind it flow around it.
   - An advertisement gets the front cover only by a pin to 1. Otherwise, an empty page 1 becomes
     filler in front of it. But if the advertisement moves for color or waits, page 1 is left for
     the items behind it.
3. **The filler is given out.** In running order, each one-page item without a pin that would wait
   takes the lowest filler page that's left, or the lowest in color if it's a color item. Page 1 is
   never given out this way.

The plan is worked out afresh each time, so an item that waits or is on filler goes back to its
place once there's room in its turn.

## Routes

| Route | Body | Who | What it does |
|-|-|-|-|
| `POST /join`, `POST /login` | `name`, `password` | anyone | Returns a bearer `token` |
| `POST /logout` | | a member | Ends the token that it's sent with |
| `GET /healthz` | | anyone | Returns 200 if the server is up |
| `PUT /staff/:name` | `desk`: `editorial` or `sales` | admin | Gives a member a desk |
| `DELETE /staff/:name` | | admin | Dismisses a member, by taking their desk away |
| `GET /booklet` | | either desk | Returns the plan |
| `PATCH /booklet` | `page_count`: 4, 8, … 512 | editors | Adds or removes sheets in the middle |
| `PUT /sheets/:sheet/:side` | `color` | editors | Says if a sheet's `outside` or `inside` is in color |
| `POST /items` | `kind`, `title`, and optionally `pages`, `color`, `pin`, `opens_facing`, `before` | its desk | Adds an item, and returns its `id` and the `plan` |
| `PATCH /items/:id` | any of `title`, `pages`, `color`, `pin`, `opens_facing` | its desk | Changes only those fields. `"pin": null` unpins |
| `POST /items/:id/move` | `before` | its desk, or editors | Moves it in the running order |
| `DELETE /items/:id` | | its desk | Removes it |

An item's `kind` is `feature`, which belongs to the editors, or `advertisement`, which belongs to
sales, and it can't be changed. By default an item has one page, is black and white, has no pin and
doesn't open facing. `before` is the id of the item that it goes in front of, or null for the end. A
booklet holds up to 1,000 items.

A `pin` is a page number, and stays on that number when the page count changes. A one-page item may
have a *named pin* instead, which follows its cover. That's `"back_cover"` for the last page, or
`"inside_back_cover"` for the one before it.

Each change applies to the booklet as it is by then, so colleagues' changes merge, and the reply is
the new plan. Send an `idempotency-key` header to make a retry safe. A `before` that has been
removed gets 409 `no_such_anchor`.

A pin on a page that another pin holds gets 409 `page_pinned`, and so does a resize that would bring
a named pin onto such a page. That reply has `held_by`, a list of ids in running order. For an added
or changed item, they're the other items whose pins hold a page that it asks for. For a resize,
they're all the items whose pins would meet another's.

### What's in the plan
- `reading_order` has each `page`, whether it's in `color`, and its `content`, which is `item`,
  `filler` or `empty`. An item's page also has its `id` and `title`, and a `part` that says which of
  its pages this is, counting from 1. On other pages those three are null.
- `sheets` has the `left` and `right` page and the `color` of each sheet's `outside` and `inside`.
- `waiting` has the items that don't fit, each with a `reason`: `no_room`, `no_facing_pages`,
  `too_long`, `no_color_pages`, `pin_past_end` or `pin_not_in_color`. One that's `too_long` also has
  `short_by`, the fewest pages to cut so that it gets pages in its turn. Cut to two pages it counts
  as a spread, and it may be cut down to one. If no cut would do, its reason is `no_color_pages`
  instead.
- `items` is the running order, with each item's fields as they were sent, and its `status`. That's
  `pinned`, `in_order`, `moved_for_color`, `moved_for_room` if it was given filler, or `waiting`.
  `on_pages` lists its pages in order, and `page` is the first of them. If it waits, the list is
  empty and `page` is null.

NOTES.md has the finer rules.

## What's proved, and what's only tested
`stet prove` proves the claims in the code for every possible input. `stet test --scripts` tries
examples.

**The plan is proved to follow the three steps above, for every booklet.** Each page is on exactly
one side of one sheet, in the color that was chosen for it. Each item is either printed whole and in
order, on pages of its own, or is in the waiting list once. Spreads face each other, color items are
on color sides, pinned items are at their pins, and an advertisement is on page 1 only by a pin. No
page is held by two pins, and none is filler without need. Every `status`, `reason` and `short_by`
follows the rules.

**Each change is proved to do what was asked, and leave the rest of the booklet alone.** A valid
request is accepted if the member's desk may make it and what it names exists, unless it would pin
two items to one page, add a 1,001st item or lengthen an advertisement past two pages. Any other is
refused. The plan that a member is shown is that of the booklet as it then is. An item that was
saved before pins had names keeps its details when it's upgraded.

**Who may change what is proved of every route, including any that's added later.** Only an admin
changes desks. Only editors change the paper or a feature, or reorder the features. Only sales staff
change an advertisement, and only those with a desk move one. These rules are also checked as each
change is saved.

**Who may see the booklet is proved only in part.** Someone without a desk is refused in the same
way whatever is in the booklet, and a route makes a plan only while it's reading the data, after
some member's desk has been checked. But that the seven booklet routes check the caller's own desk
is only tested, and no proof stops a new route from showing the booklet to anyone. The time that a
refusal takes isn't covered, and grows a little with the number of items.

**Some things are only tested.** The tests compare the plan with a plain model at every page count,
and run the whole server on a simulated machine. They're all that checks the following:
- That each route passes on the request's own fields and replies with the plan, the 400s and their
  messages, and which items `held_by` lists.
- That cutting a feature leaves the same pages for its turn, which `short_by` relies on.
- The account and staff routes, who counts as an admin, and changing an admin's password.
- Changes that arrive together, surviving crashes and disk faults, retries, and that only a small
  receipt is stored for a retry.
- That the largest booklet, of 512 pages and 1,000 items, works. Scripts try that on the built
  server.

**The proofs have some other limits.** The plan may not be the best one, since an item can wait when
another running order would fit everything. The proofs trust the server library for sign-in, the
store, JSON and merging a PATCH's fields, and they don't rule out a panic. That a new item's id is
unused is checked each time one is added. That an older release's data opens was only tried by hand,
and a release from before named pins can't open the data afterward.
