# Reviews

## 8 January 2027, at a8f2657

### What was tried

- The built page in Chromium, by mouse, keys and touch, at widths from 320 to 1280: scraping twice,
  while zoomed and during Play, taking a scrape back, links, Back, Forward, reloads, sorting, and 18
  odd addresses.
- The proved rules, on 423 posters under nine scrapes, read from the page. Nothing changed before a
  scrape, a date looked the same on coming back to it, the bill added up, and "Now" was never above
  the top billing.
- The rules, through tests that aren't committed: the first, middle and last day of each act under
  about 2,500 scrapes, many of them in dry dock or on an incident's day; Next act and Previous act
  under 236; and a search for empires that are reached as a dry dock begins. No headline was untrue,
  and nothing panicked.
- Two gaps that the README names: no billed cape was an islet, and under 954 scrapes no two lands
  of one shade shared a border on the eve of the 1976 or 1985 dry dock, or on the last day.

### Bugs, worst first

Each was seen in the built page. None loses anything, or puts a wrong figure on the poster.

**1. Next act can miss Yourope's empire or debut in dry dock, and show the drowning twice.**

- Input: open `/?scrape=483-112-39&on=1965-03-17`, and press Next act.
- Right: a poster that says "Yourope is now an empire", as those from 27 March to 5 April do. The
  button steps "from act to act", and the README lets it pass over only a repeated rank.
- Seen: 26 April 1965, with "The known world will now drown" again. The next press gives "Not one
  speck of rust", and Previous act misses the empire too. Stepping through all forty years bills
  Yourope as a duchy, a kingdom and a continent, and never as an empire.
- Likewise `/?scrape=4116-103-43&on=1965-03-24` steps to 3 May, and misses "Introducing Yourope"
  (9 to 11 April). Three of the 236 scrapes showed the drowning twice running.

**2. Back and Forward do nothing after you follow a link that was made on the scrape's own day.**

- Input: open `/?scrape=598-46-13`, or make any scrape, and press "Show a friend" straight away. Move
  to 10 April 1984, turn on "Show my conquests", and go Back.
- Right: 22 August 1955, with the switch off. The README says "Back and Forward open each address as
  it's written", and a reload of that address shows that date.
- Seen: the address goes back to `/?scrape=598-46-13`, but the poster stays on 10 April 1984 with the
  switch on. Forward, to `/?scrape=598-46-13&on=1955-08-22`, leaves it in 1984 too.

**3. A land in the headline can have no name on the hull.**

- Input: open `/?scrape=13974-26-22&on=1992-10-01`, and press Next act, which goes to 17 December.
- Right: under "Tugoslavia meets Yourope", both lands are named. The README says that a place that a
  headline names is labelled, and that its name may hang over the edge.
- Seen: every land is named but Tugoslavia, from 28 November to 28 December 1992, though she's large
  and has nothing written on her.
- Likewise `/?scrape=809-211-29&on=1957-12-01` says "New Champagne meets Yourope", and doesn't name
  New Champagne. These were the only two among the 2,500 scrapes.

**4. An empire that's reached on a dry dock's first day can wait two and a half years for its headline.**

- Input: open `/?scrape=2033-28-22&on=1965-03-08`, and move forward.
- Right: the README says "Your empire doesn't wait", and that it's billed that day or the next. Here
  only that day would do, since on the next the painters have cut her to 993 sq ft. So the owner may
  prefer to make this an exception to the rule.
- Seen: the list says "an empire on 8 March 1965", but both days have the drowning. She's first
  billed as an empire on 29 September 1967. It took a search to find this, and `2062-28-26`.

### For the owner to decide

- **A top billing that's shown before your scrape can be a promise that isn't kept.** This is the
  README's open question. At `/?scrape=4140-15-21&on=1965-04-01`, Tugoslavia's is "a continent on
  29 September 1974". Pressing that date shows her "drowned under paint", and her top billing has
  become "a kingdom on 3 September 1962".
- **Next act can repeat a headline that isn't a rank.** From `/?scrape=11506-48-36&on=1985-09-30` it
  goes from "Held over: Yourope" to "Held over: Yourope", five months on. Both are true.
