# Reviews

Bugs 1, 2, 3, 5 and 6 have since been fixed. The owner settled bug 4 and each question as built, and
README.md gives them as rules.

## 8 January 2027, at a8f2657

### What was tried

- The built page in Chromium, by mouse, keys and touch, at widths from 320 to 1280: scraping twice,
  while zoomed and during Play, taking a scrape back, links, Back, Forward, reloads, sorting, and 18
  odd addresses.
- The proved rules, on 423 posters under nine scrapes, read from the page. Nothing changed before a
  scrape, a date looked the same on coming back to it, the bill added up, and "Now" was never above
  the top billing.
- The rules, through tests that aren't committed: the first, middle and last day of each act under
  about 2,500 scrapes, many of them in dry dock or on an incident's day; Next act and Previous act
  under 236; and a search for empires that are reached as a dry dock begins. No headline was untrue,
  and nothing panicked.
- Two gaps that the README names: no billed cape was an islet, and under 954 scrapes no two lands
  of one shade shared a border on the eve of the 1976 or 1985 dry dock, or on the last day.

### Bugs, worst first

Each was seen in the built page. None loses anything, or puts a wrong figure on the poster.

**1. Next act can miss Yourope's empire or debut in dry dock, and show the drowning twice.**

- Input: open `/?scrape=483-112-39&on=1965-03-17`, and press Next act.
- Right: a poster that says "Yourope is now an empire", as those from 27 March to 5 April do. The
  button steps "from act to act", and the README lets it pass over only a repeated rank.
- Seen: 26 April 1965, with "The known world will now drown" again. The next press gives "Not one
  speck of rust", and Previous act misses the empire too. Stepping through all forty years bills
  Yourope as a duchy, a kingdom and a continent, and never as an empire.
- Likewise `/?scrape=4116-103-43&on=1965-03-24` steps to 3 May, and misses "Introducing Yourope"
  (9 to 11 April). Three of the 236 scrapes showed the drowning twice running.

**2. Back and Forward do nothing after you follow a link that was made on the scrape's own day.**

- Input: open `/?scrape=598-46-13`, or make any scrape, and press "Show a friend" straight away. Move
  to 10 April 1984, turn on "Show my conquests", and go Back.
- Right: 22 August 1955, with the switch off. The README says "Back and Forward open each address as
  it's written", and a reload of that address shows that date.
- Seen: the address goes back to `/?scrape=598-46-13`, but the poster stays on 10 April 1984 with the
  switch on. Forward, to `/?scrape=598-46-13&on=1955-08-22`, leaves it in 1984 too.

**3. A land in the headline can have no name on the hull.**

- Input: open `/?scrape=13974-26-22&on=1992-10-01`, and press Next act, which goes to 17 December.
- Right: under "Tugoslavia meets Yourope", both lands are named. The README says that a place that a
  headline names is labelled, and that its name may hang over the edge.
- Seen: every land is named but Tugoslavia, from 28 November to 28 December 1992, though she's large
  and has nothing written on her.
- Likewise `/?scrape=809-211-29&on=1957-12-01` says "New Champagne meets Yourope", and doesn't name
  New Champagne. These were the only two among the 2,500 scrapes.

**4. An empire that's reached on a dry dock's first day can wait two and a half years for its headline.**

- Input: open `/?scrape=2033-28-22&on=1965-03-08`, and move forward.
- Right: the README says "Your empire doesn't wait", and that it's billed that day or the next. Here
  only that day would do, since on the next the painters have cut her to 993 sq ft. So the owner may
  prefer to make this an exception to the rule.
- Seen: the list says "an empire on 8 March 1965", but both days have the drowning. She's first
  billed as an empire on 29 September 1967. It took a search to find this, and `2062-28-26`.

### For the owner to decide

- **A top billing that's shown before your scrape can be a promise that isn't kept.** This is the
  README's open question. At `/?scrape=4140-15-21&on=1965-04-01`, Tugoslavia's is "a continent on
  29 September 1974". Pressing that date shows her "drowned under paint", and her top billing has
  become "a kingdom on 3 September 1962".
- **Next act can repeat a headline that isn't a rank.** From `/?scrape=11506-48-36&on=1985-09-30` it
  goes from "Held over: Yourope" to "Held over: Yourope", five months on. Both are true.

## 8 January 2027, again, at 1c068ae

The code is as it was for the review above. This one looked mostly at what's drawn, and what hides it.

### What was tried

- Where each name lies, through tests that aren't committed: every fifth day with no scrape, and
  every 47th under 237 scrapes. Under 637 scrapes, what Next act's stops show, and how small a billed
  sea gets.
- The built page in Chromium: whether a control hides the ring, at ten widths; dragging, swiping,
  double-clicking and Play while aiming; the keys under a resting mouse; dates pressed far down the
  list; a phone on its side; dark mode, forced colours and large type.
- At 600 points on drawn land, the plaque named that land. Play ran through all forty years on a
  phone, with the conquests on, at 2.8 seconds an act and with no error.
- Not settled: whether Play is smooth. With no GPU, it drew about 30 frames a second at 390 wide and
  12 at 1280, with or without the conquests.

### Bugs, worst first

Both were seen in the built page, and both need a scrape. They're numbered on from those above.

**5. A land's name can be written wholly on another land, even when it's in the headline.**

- Input: open `/?scrape=1931-197-21&on=1975-07-03`, which says "Antiquaysia meets Dripoli".
- Right: "Dripoli" is on or plainly belongs to her own rust, or hangs over the edge above her. A name
  on a land reads as that land's, and the README leaves off, or overhangs, one that has no room.
- Seen: "Dripoli" is written on Yourope's gold, with nothing to lead to Dripoli, who has no name on
  her. Pointing at the word gives "Yourope, an empire of 1,377 sq ft".
- Likewise `/?scrape=12544-157-8&on=1991-01-18` says "Dripoli meets Yourope", and writes both names
  on Antiquaysia. At `/?scrape=1475-219-20&on=1958-03-03`, "Yourope" is written across New Champagne,
  and covers most of her.
- Under 47 of the 237 scrapes, some name lay at least nine tenths on one other land. Under 23 it was
  a name in the headline. With no scrape it never happened.

**6. The "Zoom in" button can hide the act altogether.**

- Input: on a touch screen that's 320 or 768 wide, open `/?scrape=3000-212-66`. Or at 320, zoom in on
  the foot of the bow on 20 March 1962, and scrape there.
- Right: Yourope is in view under "Introducing Yourope". SPEC.md says "Every headline must describe
  something visible on the hull", and the README that no scenery hides the middle of the ring.
- Seen: she and the middle of the ring are behind the + button. After the scrape is made by hand, the
  phone zooms back out by itself and puts her there.
- It takes a scrape within a few feet of that spot. `3000-214-65` is hidden at 320, 344 and 360, and
  at five widths from 701 to 844, but not at 390.

Bug 1 also loses a direct hit. From `/?scrape=8316-159-67&on=1976-09-22`, Next act goes to
1 November and shows the drowning again, and not "Antiquaysia takes a direct hit".

### For the owner to decide

- **A billed sea can be little more than a blot of ink.** The proof asks only for some paint that's
  shut in, and the coast's ink is drawn over it. At `/?scrape=4693-217-40&on=1993-07-04`, "The
  Semi-Gloss Sea is surrounded" rings eight square feet, of which less than one shows as paint. That
  was the worst of the 45 smallest, out of about 3,900 billings.
