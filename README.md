# The Greatest Rust on Earth

This page is a circus poster for forty years of rust on one side of a cargo ship, the M.V. Adequate.
The rust grows into lands, capes and inland seas. The headline bills each development as an act, and
the ship's log gives its cause and that day's lunch. You get one scrape of your own, which may found
a land called Yourope, and you can watch whether she becomes an empire. [SPEC.md](SPEC.md) is the
owner's brief.

## Running it

The page is written in Stet, whose pages are experimental. Serving it needs Node 22.15 or later.

    stet run --watch

Open <http://127.0.0.1:8080/?scrape=598-46-13&on=1984-04-10>. The poster is dated 10 April 1984, and
its headline is "Two hemispheres will now touch, without a net". Under the ship it says "Your
scrape, Yourope, is an empire of 1,498 sq ft."

- **Move through the years.** Drag the ball, step from act to act, or press Play. A ring of lights
  or a bright outline points out the act. On the slider, an arrow key moves 30 days, or one with
  Shift.
- **Point at any shore,** and a plaque tells you which incident founded it. A mouse, a finger or the
  arrow keys will do. An arrow key moves two feet, or one with Shift.
- **Make your one scrape,** anywhere and at any date, and then slide forward. Rust is quick over a
  freshly drowned continent, if you want to usurp one.
- **Read on below the poster.** The bill says what your scrape has cost, and links to it for a
  friend. The list of damage says how far each land will go, which is its top billing.

It has only been tried in Chromium. Nobody has shown that Play is smooth: with no GPU, a review saw
about 30 frames a second at 390 pixels wide, and 12 at 1280.

## What is proved, and what is only tested

`stet prove` proves the claims. `stet test` runs the tests, some of which need Chromium.

The hull is a grid of cells, each a foot square. The proofs are about those cells, and the facts
that a poster is drawn from. For every rule, it's only tested that the page puts those facts into
the right words and drawing, and that nothing panics. It's also only tested that a click, a key or a
link puts your scrape where and when you chose, and that every poster from then on takes it into
account.

### The brief's rules

**Returning to a date shows the same coastlines.** This is only tested, by coming back to a date, by
reloading and by trying another scrape first. A poster is worked out from nothing but the date and
the scrape.

**Your scrape changes nothing before it happened.** It's proved that on every earlier day the rust,
the scratches, the acts so far, the headline's act and the top billings are as with no scrape. That
it does change what comes after is only tested.

**Rust grows only from logged damage.** It's proved that each rusty cell leads back, through older
rust beside it or under the paint, to the place and day of the damage that the poster blames. This
is checked on every call, since the hull refuses rust that has no cause. It's also proved that the
only damage is the log's and your scrape, which falls on its spot and runs on for three feet at
most. That rust spreads at all, and blisters back, is only tested.

**Rust retreats only under paint.** It's proved that a rusty cell stays rusty, and in the same land,
until the painters reach it, which they do only in dry dock. It's also proved that the shore between
a rusty cell and a painted one never draws back unless they come within a foot.

The curves that are drawn along the shore are only tested. They enclose just the rusty cells, and to
a twentieth of a foot they retreat only under the day's strip of paint, or within a foot ahead of it
or 1.3 feet behind. Where the paint cuts a coast, a corner that's up to half a foot deep goes a day
early. The test looks on every day of dry dock, and on a sample of days at sea.

**Every headline describes something visible.** It's proved that the act on a poster is true of that
day's hull, as listed below. This too is checked on every call: if the act can't be seen, the poster
bills the painters, the largest land or a spotless hull.

- A cape's tip is on the shore of a land of 100 square feet or more, and has paint on three sides,
  five or six feet away. That the tip is joined to that much rust is only tested.
- An inland sea is shut in by rust. The log beneath has one entry, for a land that's on its shore.
- A direct hit fell on a cell that was the named land's rust. It still is, and has a scratch.
- A land "rises again" only out of dock, once it has blistered through at a cell that it held until
  the latest painting. So the half of a scrape that the painters missed doesn't count.
- A land that reaches a landmark, such as the keel, has rusted one of its cells, and her damage fell
  on none of them. That the landmark is drawn on those cells is only tested.
- "Over a quarter" means more than a quarter of the steel and no more than half, and so on up.
- Lands that meet touch, if only at a corner, and hemispheres are both empires.
- A land that's introduced has rust, and a rank is the one that she has that day.
- No land is larger than one that's held over, or that "takes a bow", which is on the last day.
- The drowning is in dry dock, and "Not one speck" means none.

It's only tested that every kind of act gets billed, that the ring is on the act, that no scenery
hides the ring's middle, and that the log has the right entries for the other acts. `sceptic.tests`
reads each headline's words and looks for the thing on the hull, under about 80 scrapes.

### The other rules that have proofs

**Scratches.** It's proved that a cell is scratched exactly when damage that founds nothing has
fallen on it, and the painters haven't covered it since. So a scratch goes foot by foot, and never
comes back.

**Names.** It's proved that no name lies on another or is crossed by another's line, that a line
ends on the spot that its name is for, and that a land's name with no line has passed the check for
being astray. These are checked on every call, as each name is placed. It's only tested that
anything is named at all, that the spot is on her rust, and that the checks agree with the drawing.

**Stepping.** It shows every act that's ever on the poster, but for a repeated rank. This much of
that is proved:

- If the act that either button stops at is ever on the poster, it's on that day's.
- On every day but the last, Next act goes to an act that hadn't yet opened. It never bills the same
  land at the same rank twice running, and any act that it skips would have repeated that rank on
  one of its days.
- Previous act goes to an earlier day. Any act that's on a poster in between is on the one at either
  end, or repeats the rank there.

It's only tested that Previous act retraces Next act's stops, and that each button is enabled just
when it has somewhere to go.

**The bill.** It compares the hull, foot by foot, with that day's hull had you never scraped.
Drowned ground counts as paint, and scratches count for nothing. It's proved that each foot that
differs is counted once, on the line that names it:

| Line of the bill | Feet that are | And would have been |
|-|-|-|
| Seized from a land | Yourope's | that land's |
| Discovered | Yourope's | paint |
| Let loose | another land's | paint |
| Changed hands | another land's | a different land's |
| Spared | paint | rust |

These are proved too:

- There's nothing to pay exactly when no foot differs.
- The line for Yourope adds up the seizures and Discovered, and is her area.
- The hull's tallies, without your scrape and with it, differ by Discovered plus Let loose minus
  Spared.
- Each victim has one line. The largest seizure comes first, and a tie goes to the earlier incident.
- A victim is "wiped off the map" exactly when she has no rust that day.
- The feet that are marked for hatching as a victim's are just those that her line counts.
- All of Yourope's own feet, and no others, have a "But for you" line for the plaque.

It's only tested that the hatching encloses the middles of just the marked feet, on three posters,
and that "But for you" names what the foot would have been.

**Top billing.** It's proved that a land's top billing is the highest rank that she holds in the
forty years, on the first day that she holds it. So the day goes by her area and not by any
headline, and being drowned or usurped, or regaining the rank, changes nothing. Before your scrape's
day, all this is of the forty years with no scrape. These are proved too:

- A land "never appears", and has no date, exactly when she never has any rust.
- Her rank under "Now" is never above her top billing, and is that rank on its day.
- The score that the column sorts by is greater for a higher rank, then for an earlier day, and
  least for "never appears".

It's only tested that each row has its own land's top billing, and that the list sorts by the score,
so that descending order starts with the highest rank.

## The other rules

Take none of these as proved. The tests try them only on chosen dates, scrapes and screens.

### Rust, paint and your scrape

- Ranks go by area alone, whether or not a land is joined to another. She's a speck, then a duchy
  from 20 square feet, a kingdom from 150, a continent from 400 and an empire from 1,000.
- The painters take 80 days to get from stern to bow. The old lands start to come back 150 days
  later.
- You have one scrape at a time, and can take it back to try elsewhere. Making it or taking it back
  never moves the date.
- Damage to a spot that's already rust founds nothing, so a scrape can forestall a later incident.
- A scrape can keep an old land from coming back, by taking all of her drowned ground first
  (`?scrape=4140-15-21` ends Tugoslavia).
- A scratch is only a mark. It has no name or area, and pointing there tells of the land beneath.

### Acts

- No act is scripted. They're found by looking at the hull every few months, so a scrape rewrites
  the rest of the programme. Developments may queue, and be billed late or never.
- Your scrape keeps its own day. A debut or a drowning that it displaces opens on the next day, and
  no other act moves. Any other act that wanted the day gives way, even the finale.
- Your empire is billed on the day that it's reached, or the next if an incident or a dry dock has
  that one. The last day is the finale's. An empire that's reached on a dry dock's first day and cut
  down by the next waits until it's regained (`?scrape=2033-28-22`).
- A headline that gives a rank follows its land up the ranks, from the very day of each step. A rank
  may be billed again after other acts.
- An inland sea is blamed on the land that had most of its shore when it was named. It may be so
  small that its coast's ink nearly fills it.

### Stepping and Play

- Stepping stops halfway through an act's days, or 60 days in if that's sooner. It may show "Held
  over" twice running.
- An act can leave the poster early, as when it's painted over. If it has gone by its stop, the stop
  is on its first day. From any day after it has gone, Previous act goes back to it.
- Play gives each act about three seconds, however few days it has. One that leaves early shares
  them with the headline that takes its place.

### Names

- Every land is named, and so is every place in the headline. Any other cape or sea is left off if
  it has no room. A land gives up her name and its line to the plaque while you point at her.
- A land's name is astray if its middle is off her own rust, and more than a quarter of it lies on
  other lands. One that would be astray, or within a foot of it, or has no room beside her, is
  moved. A thin line ties it to the middle of her rust, unless the move puts it on her own rust.
- Names keep off the ring and the scratches, but a line may cross the ring.
- A name that's in the headline may hang over the edge. So may a land's, as a last resort.

### The bill and the conquests

- There's no bill or hatching before your scrape's day.
- The bill has the seizures, Discovered, Yourope, Let loose, Changed hands and Spared, and then the
  two tallies. A line that comes to nothing is left out, and "Nothing to pay." replaces every line.
- The switch "Show my conquests" is there while you have a scrape, and hatches each seized foot. It
  starts off, keeps its setting as the date moves, and goes off when you take the scrape back.
- The hatching is clipped to Yourope, and lies under the ring, the scratches and the names. The
  switch changes no coast, area, name or headline, and the plaque says "But for you" whether it's on
  or off.
- A date has the same bill and hatching whenever you come back to it, and the same bill by a link.
- Each logged land is always hatched in the same way. Victims whose ground is within six feet differ
  in colour, and if it touches, in their strokes too.
- A victim's ground is labelled where that hides no coast, ring, scratch, name or line. The label
  lies on some of that ground, on no other victim's, and leaves half of it in view.

### The list of damage

- A top billing's date may be behind or ahead of the poster's, and pressing it goes there.
- Yourope has a top billing too, and from your scrape's day she may change her neighbours'. So a
  date that you press before then may lead to a poster on which she has spoilt that promise.
- Whichever way top billing is sorted, a tie goes to the earlier incident. Your scrape counts by its
  date, after any other incident of that day.

### The camera

- On a phone, the picture turns to the act whenever the headline changes.
- A phone keeps both painters and the brush in view for as long as they have the headline. It
  follows them at your zoom, and stays where you move it until the date changes.
- Turning the switch on brings Yourope, if she has any rust, into a phone's picture, and so does a
  link that has it on. She keeps the picture until the next act, or while the painters have the
  headline, until the date changes. Turning the switch off moves nothing.
- The arrow keys reach every corner of the hull, and at any zoom the picture follows their
  crosshairs.

### The drawing

- Each logged land has one of three shades of rust, for good, and Yourope is gold. With no scrape,
  lands that ever touch are at least 0.12 apart in the Oklab colour space. A scrape moves borders,
  but recolours nothing.
- A scratch stands out from every shade, shows on a phone, and is drawn in front of the ring and the
  painters. The painters fade while they're in front of the ring.
- The zoom's buttons hang below the keel, so they hide none of the hull unless you've zoomed or
  moved it there. From 320 to 2560 pixels wide, they keep their size and are clear of the slider.
- The log has room for its longest entries, so the ship never covers it and the slider stays put.
- The whole list is in view from 320 to 1440 pixels wide, and a phone can sort it too.

### Addresses

- Your scrape is kept in the address, as its day, column and row. "Show a friend" links to the
  scrape, the date and the switch. `conquests=1` does nothing without a scrape.
- The page opens on the date in its address, as in `?on=1965-04-05`. Anything there but a real date
  of the forty years, in just that form, is ignored. With no date, it opens on the scrape's day, or
  else in 1984, as the hemispheres touch.
- Following your own link adds it to the history. Back and Forward open each address as it's
  written, even if it's the one that you were at, or you're coming back from another page. That last
  case has only been tried by hand.

## The code

`site/src/rules/` has the rules and their claims, and no vars or views.

| Files | What they do |
|-|-|
| `calendar`, `plating`, `docks`, `logbook` | Set out the days, the cells, the dry docks and the damage. |
| `grain`, `spread`, `hull`, `chart` | Grow the damage into the hull's history, and give one day of it. |
| `geography`, `feats`, `programme` | Find the acts, say what each promises, and book them. |
| `voyage` | Puts it all together, and makes the poster for a day. |
| `headlines`, `place_names`, `enquiries` | Word the headline, the log, the names and the plaque. |
| `coast`, `places` | Trace the shores, and find each place and the ring. |
| `labels`, `straying`, `boxes` | Place the names, check them for straying, and measure boxes and lines. |
| `stepping`, `playback` | Step from act to act, and keep time for Play. |
| `camerawork` | Says when the camera turns, and who has it when several want it. |
| `damages`, `occupations` | Work out the bill, and label the conquests. |
| `top_billing` | Finds how far each land will go. |
| `links` | Reads and writes addresses. |

In `site/src/`, `state.stet` has the date, the scrape and the switch, and `screen.stet` knows a
phone from a wide screen. `app.stet` lays out the page from `views/`, where `stage` takes the
pointer and the keys, `camera` zooms the `picture`, `gazetteer` is the list and `invoice` is the
bill. The alphabet in `wood_type` was drawn for this page, so there are no fonts to load.

A rule's tests are beside it, and the page's tests are in `site/src/`. They share `helpers.tests` to
work the page, `tracing.tests` to read a drawn shore, and `rules/sketches.tests` for made-up charts
and scrapes. `sceptic.tests`, `top_billings_by_looking`, the measuring in `names.tests` and the spec
functions `is_true` and `has_same_rank` are written apart from the code that they check, and have to
stay so.

The page uses Stet's look, icons, tooltips, extra/zoomable and extra/data_table. The plaque isn't a
tooltip, since it goes by a position on the hull and not by an element, and has to work by touch.
widgets/shortcuts isn't used, since every key but Escape belongs to one control.
