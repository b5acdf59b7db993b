# The Greatest Rust on Earth

Forty years of one side of the M.V. Adequate, of Goole. Rust spreads over her into capes, inland
seas and continents. A circus poster bills each development as an act, and the ship's log gives the
cause and the lunch.

- **Drag the ball** through the years, step from act to act, or press Play. On the slider an arrow
  key moves 30 days, or one with Shift.
- **Point at any shore** to learn which incident founded it. A finger or the arrow keys will do.
  An arrow key moves two feet, or one with Shift, and a zoomed picture follows it.
- **Make your one scrape,** anywhere and at any date, and slide forward. It takes 1,000 square feet
  to be an empire. Rust is quick over a freshly drowned continent, if you want to usurp one.
- **Get the bill** for your scrape, show your conquests on the hull, and send both to a friend.
- **See what's worth waiting for.** The list of damage gives each land's top billing, and its date.

It's written in Stet, whose pages are experimental. It has only been tried in Chromium.

    stet run --watch    # serves it on port 8080, and needs Node 22.15 or later
    stet prove          # proves the claims
    stet test           # runs the tests, some of which need Chromium

## Where the brief was silent

- You have one scrape at a time. You can take it back and try elsewhere. It's kept in the page's
  address, so a link shows a friend your empire.
- Damage to a spot that's already rust founds nothing. So a scrape can forestall a later incident.
- Damage that founds nothing leaves a scratch, whether it's your scrape or a forestalled incident.
  The scratch lies on the feet that the damage fell on, from that day. Each foot goes when the
  painters cover it, and never comes back. Damage that founds a land leaves none.
- A scratch is only a mark. It has no name or area, and pointing there tells of the land beneath.
  It's drawn in front of the ring and the painters, and place names keep off it.
- A scrape may keep an old land from ever coming back, by taking all of its drowned ground first
  (`?scrape=4140-15-21` ends Tugoslavia).
- The page opens on the date in its address, as in `?on=1965-04-05`. Anything there but a real date of
  the forty years, in just that form, is ignored. It then opens on the day of the scrape in its
  address, or else in 1984, as the hemispheres touch.
- The painters take 80 days to get from stern to bow. The old lands start to come back 150 days
  after that. A land "rises again" only once it has blistered through, so the half of a scrape that
  the painters missed doesn't count.
- A shore may round off just ahead of the brush. Where the paint cuts a coast, a corner that's up to
  half a foot deep goes a day early.
- No act is scripted. They're found by looking at the hull every few months, so a scrape rewrites
  the rest of the programme. Developments may queue, and be billed late or never.
- Your scrape keeps its own day. A debut or a drowning that it displaces opens on the next day, and
  no other act moves. Any other act that wanted the day gives way, and so does the finale.
- Your empire doesn't wait. It's billed on the day that it's reached, or the next if an incident or
  a dry dock has that one. The last day is the finale's. The exception is an empire that's reached on
  a dry dock's first day and is cut down by the next, which waits until it's regained
  (`?scrape=2033-28-22`).
- A land isn't billed for reaching the keel, or any other landmark, if its damage fell there.
- Ranks go by area alone, whether or not a land is joined to another. It's a speck, then a duchy from
  20 square feet, a kingdom from 150, a continent from 400 and an empire from 1,000.
- A headline that gives a rank follows its land up the ranks, from the very day of each step.
  Stepping passes over an act that would only repeat the rank that's on the poster. A rank may be
  billed again after other acts, and stepping may show "Held over" twice running.
- Stepping stops halfway through an act's days, or 60 days in if that's sooner. An act can leave the
  poster early, as when it's painted over, and if it has gone by then, the stop is on its first day.
  From any day after it has gone, Previous act goes back to it.
- An inland sea is blamed on the land that had most of its shore when it was named, and is billed
  only while that land is still on its shore. A billed sea may be so small that its coast's ink
  nearly fills it.
- On a phone the picture turns to each act, and follows the painters for as long as they have the
  headline. It follows them at your zoom, and stays where you move it until the date changes.
- Each logged land has one of three shades of rust, for good, and Yourope is gold. With no scrape,
  lands that ever touch have different shades. A scrape moves borders, but recolours nothing.
- The zoom's buttons hang below the keel, so they hide none of the hull unless you've zoomed in.
- The painters fade while they're in front of the ring of lights.
- Play gives each act about three seconds, however few days it has. One that leaves the poster early
  shares them with the headline that takes its place.
- The log has room for its longest entries, so the ship never covers it and the slider stays put.

## Names

- Every land is named, and so is every place in the headline. Any other cape or sea is left off if
  it has no room. A land gives up its name to the plaque while you point at her.
- A land's name is astray if its middle is off her own rust, and more than a quarter of it lies on
  other lands. One that would be astray, or has no room beside her, is moved, and tied to the middle
  of her rust by a thin line. So is one that's within a foot of being astray. It needs no line if
  the move puts it on her own rust.
- A line may cross the ring, but no name. Names keep off the ring, the scratches and one another.
- A name that's in the headline may hang over the edge. So may a land's, as a last resort.

## The bill and the conquests

Both compare the hull, foot by foot, with the hull on the same date had you never scraped. Drowned
ground counts as paint, and scratches count for nothing. Neither shows before your scrape's day.

| Line of the bill | Feet that are | And would have been |
|-|-|-|
| Seized from a land | Yourope's | that land's |
| Discovered | Yourope's | paint |
| Yourope | Yourope's | anything |
| Let loose | another land's | paint |
| Changed hands | another land's | a different land's |
| Spared | paint | rust |

- The largest seizure comes first, and a tie goes to the earlier incident. A victim with no rust on
  the hull that day is "wiped off the map". A line that comes to nothing is left out.
- Then come the whole hull's tallies, without your scrape and with it. When no foot differs,
  "Nothing to pay." replaces every line.
- "Show my conquests" hatches each seized foot. The switch is there while you have a scrape. It starts
  off, keeps its setting as the date moves, and goes off when you take the scrape back.
- Each logged land is always hatched in the same way. Victims whose ground is within six feet
  differ in colour, and if it touches, in their strokes too.
- A victim's ground is labelled where that hides no coast, ring, scratch, name or line, and moves no
  name. The label lies on some of that ground, on no other victim's, and leaves half of it in view.
- Turning the switch on brings Yourope, if she has any rust, into a phone's picture, until the next
  act turns it. In dry dock she has it until the date changes, and then the painters have it back.
  Turning it off moves nothing.
- Pointing at one of Yourope's own rusty feet tells you what it would have been, switch or no switch.
- "Show a friend" links to the scrape, the date and the switch. `conquests=1` does nothing without a
  scrape. Making or taking back a scrape never moves the date.
- Following your own link adds it to the history. Back and Forward open each address as it's written,
  even if it's the one that you were at, or you're coming back from another page.

## Top billing

The list's last column gives the highest rank that a land holds in the forty years, and the first
day that it holds it. That day may be behind or ahead of the poster's, and pressing it goes there.

- The day is the one on which the area is reached, whether or not a headline says so. Being drowned
  or usurped takes nothing away, and regaining a rank doesn't move the day.
- A land that never has any rust "never appears", and has no date.
- Yourope has a top billing too, and from the day of your scrape she may change her neighbours'.
  Before that day nobody suspects a thing, and each land's is as with no scrape. So a date that you
  press there may lead to a poster on which the scrape has spoilt that promise.
- Sorted in descending order, the column runs from the highest rank down, with the earlier day first
  and "never appears" last. Ascending order is the other way round. In both, a tie goes to the
  earlier incident, and your scrape counts by its date, after any other incident of that day.
- In every row, the rank under "Now" is never above the top billing. When the top billing falls on
  the poster's own date, "Now" shows that rank.

## The rules, and how they're kept

The hull is a grid of cells, each a foot square. The proofs are about those cells, and the facts that
a poster is drawn from. These things are only tested, for every rule below:

- The page puts those facts into the right words and drawing, and nothing panics.
- A click, a key or a link puts your scrape on the spot and the day that you chose.
- Every poster from that day on takes your scrape into account, in the bill and the top billings.

| Rule | Proved | Only tested |
|-|-|-|
| Your scrape changes nothing before it | On every earlier day, the rust, the scratches, the acts so far, the act on the poster and the top billings are the same as with no scrape (`voyage.stet`). | A scrape does change what comes after. |
| Rust grows only from logged damage | Each rusty cell leads back, through older rust beside it or under the paint, to the place and day of the damage that the poster blames (`hull.stet`, `voyage.stet`). The only damage is the log's and your scrape, which falls on its spot and runs on for three feet at most (`logbook.stet`). | Rust spreads at all, and blisters back. The right words of the log are shown for a land. |
| Rust retreats only under paint | A rusty cell stays rusty, and in the same land, until the painters reach it (`hull.stet`), which they do only in dry dock (`docks.stet`). Between a rusty cell and a painted one, the shore never draws back unless the painters come within a foot (`coast.stet`). | The curves drawn along those shores enclose just the rusty cells, and no stretch retreats (see below). |
| A scratch is only where damage fell, and goes only under paint | A cell is scratched exactly when damage that founds nothing has fallen on it, and the painters haven't covered it since (`hull.stet`, `voyage.stet`). | A scratch stands out from each shade and from gold, a phone shows it, and no name lies on it. |
| Every headline describes something visible | The act on a poster is true of the hull that day (see below). | No scenery hides the middle of the ring. |
| Every place in the headline is named, and no land's name is astray without a line | No name lies on another, or is crossed by another's line. A line ends on the spot that its name is for, and a land's name that has none has passed the check for being astray (`labels.stet`). | That anything is named at all, that the spot is on her rust, and that the checks for straying and crossing agree with the drawing. For those, every land's name is read from the page at each act with no scrape, and under 34 scrapes that crowd each land in turn. A cape or sea in the headline is named at each act, under 24 scrapes round the hull's edge. |
| Stepping shows every act that's ever on the poster, but for a repeated rank | If the act that either button stops at is ever on the poster, it's on that day's. On every day but the last, Next act goes to an act that hadn't yet opened. It never bills the same land at the same rank twice running, and any act that it skips would have repeated that rank on one of its days. Previous act goes to an earlier day. Any act that's on a poster in between is on the one at either end, or repeats the rank there (`running_order.stet`). | Previous act retraces Next act's stops. A stop is moved only if its act wouldn't show. Each button is enabled when it has somewhere to go. |
| The bill balances | Each foot that differs from the unscraped hull of that day is counted once, on the line that names it. Yourope's total is her area, and the tallies differ by Discovered plus Let loose minus Spared. Each victim has one line, in order, and is wiped off the map exactly when it has no rust. There's nothing to pay exactly when no foot differs (`damages.stet`, `voyage.stet`). | The order of the other lines, and that empty ones are left out. |
| The hatching, the plaque and the bill agree | A foot is seized from a land exactly when it's Yourope's and would have been that land's, and that land's line counts those feet (`damages.stet`). Only Yourope's own feet get "But for you" on the plaque, and all of them do (`enquiries.stet`). | The hatching encloses the middles of just the seized feet, on three posters. The plaque names the right land. |
| A top billing is the highest rank, on its first day | The land has that rank on that day, a lower one or none on every earlier day, and never a higher. It "never appears" exactly when it never has any rust (`top_billing.stet`). Before your scrape's day, all this is of the forty years with no scrape (`voyage.stet`). | Each row has its own land's, and its date leads to that day. The whole column is in view at eight widths from 320 to 1440. |
| "Now" is never above the top billing, and is that rank on its day | Both hold for every land on every poster, before a scrape or after it (`voyage.stet`). | Under one scrape, each date in the column leads to a row that shows that rank. |
| Top billing sorts by rank, and then by day | Each row is given a score. It's greater for a higher rank, then for an earlier day, and least for "never appears" (`top_billing.stet`). | The list sorts by that score, on a phone too, and a tie goes to the earlier incident. |

Three of these are proved because they're checked on every call. The hull refuses any rust that has
no cause. A name goes only where it passes its checks. The poster checks its act, and if that can't
be seen, bills the painters, the largest land or a spotless hull. That every kind of act does get
billed is only tested.

The rest of the rules have no proof.

| Rule | Tested |
|-|-|
| A date always shows the same coastlines | The page draws the same coast on coming back to a date, and after a reload or an earlier scrape. A poster is worked out from nothing but the date and the scrape. |
| Your empire is announced when it comes | Under thirty scrapes, no poster shows an empire that hasn't been billed. None of them is the exception above. |
| A scrape cancels no debut or drowning by taking its day | With a scrape on each of those twenty days, at three places, the act is on the next day's poster. Under a direct hit, the rest of the programme is as with no scrape. Stepping and Play show both acts. |
| No button hides the middle of the ring, unless you've zoomed or moved it there | At fifteen widths from 320 to 2560, no foot of the hull is behind a button, with a phone's camera on the bow, the stern or the conquests. The buttons keep their size, and are clear of the slider. |
| A phone keeps the painters in view | Both men and the brush are in the frame at 390 by 800, when dragging, stepping, playing and zoomed in. |
| The camera shows the act, or the keyboard's crosshairs | A phone turns when the headline changes. The keys reach each corner of the hull, and the crosshairs stay in the frame at four zooms. |
| Lands that touch look different | With no scrape, every pair that ever touches is at least 0.12 apart in the Oklab colour space. |
| Showing your conquests changes nothing else | The coast, areas, names and headline are the same with the switch on. A date has the same bill and hatching on coming back to it, and the same bill by a link. |
| The conquests hide nothing | Under twelve scrapes, each label is inside Yourope and clear of the ring, scratches and names. The hatching is clipped to her, and drawn under those. |
| A link opens on its scrape, date and switch | Every date reads back, and mangled ones are ignored. A phone opens with Yourope in the frame. |
| Back and Forward always show what the address says | In eight histories of links and scrapes, each move shows the same date and switch as a new tab does, even between equal addresses. Coming back from another page was only tried by hand. |

### Headlines

`is_true` and `fits_the_log` in `feats.stet` say what each act promises, for any scrape and any day.

| Act | Proved | Only tested |
|-|-|-|
| A cape | Its tip is on the shore of a land of 100 square feet or more, and has paint on three sides, five or six feet away. | The tip is joined to that much rust, and isn't an islet. |
| A direct hit | The damage fell on a cell that was the named land's rust that day. The cell still is, and has a scratch. | The ring is on that cell. |
| An inland sea | It's shut in by rust. The log beneath has one entry, which is that of a land on its shore that day (`headlines.stet`). | That land had the most shore when the sea was named. |
| Rises again | The ship is out of dock. The land has blistered through at a cell that it held until the latest painting covered it. | |
| Reaches a landmark | The land has rusted one of the landmark's cells, and its damage fell on none of them. | The name and the load line are drawn on those cells, to half a foot. The ring for the keel, the rail or the bow is at that edge of the drawn hull. |
| A share of the ship | "Over a quarter" means more than a quarter of the steel and no more than half, and so on up. | The words give that fraction. |
| The rest | Lands that meet touch, if only at a corner, and hemispheres are both empires. A land that's introduced has rust, and a rank is the one that it has that day. No land is larger than one that's held over or takes the bow, which comes on the last day. The drowning is in dry dock, and "Not one speck" means none. | The word for each rank. Which entries of the log are beneath. |

`sceptic.tests` reads the words of each kind of headline, and looks for the thing on the hull. It's
run on the first and last day of each act, for about 80 scrapes at the bow, at the stern and between.

### The drawn coast

`retreat.tests` compares the coast's SVG path with the one before, curve by curve, to a twentieth of
a foot. It looks on every day of every dry dock, where a shore may go only under that day's strip of
paint, or within a foot ahead of it or 1.3 feet behind. At sea it looks every 15 days with no
scrape. With each of five scrapes, it looks daily for two months and then every 90 days.

## The code

- `site/src/rules/` has no vars or views. `logbook` has the damage, `spread` grows it into a `hull`,
  and a `chart` is one day of that. `geography`, `feats` and `programme` find the acts, `headlines`
  words them, and `voyage` puts it all together. `labels` places the names, `running_order` steps
  from act to act, `damages` works out the bill, `occupations` labels the conquests, and
  `top_billing` finds how far each land will go.
- `site/src/state.stet` has the date, the scrape and the switch, and `site/src/views/` draws the
  poster. The circus alphabet in `wood_type.stet` was drawn for this page, so there are no fonts to
  load.

It uses Stet's look, icons, tooltips, extra/zoomable and extra/data_table. The plaque that names a
shore isn't a tooltip, since it goes by a position on the hull and not by an element, and has to
work by touch. widgets/shortcuts isn't used, since every key but Escape belongs to one control.
